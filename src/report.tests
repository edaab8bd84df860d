import ./job { job, plural_entry }

test "the report has the correspondence, the problems and the totals" {
  entries =
    plural_entry + "\n#, fuzzy\n" + `msgctxt "c" msgid "%s\n" msgstr "%9s" msgid "d" msgstr ""`
  expect for_job(job("Language: fr_CA", entries), []) == [
    "x.po: its Language header says fr_CA, so it goes to fr_CA.json",
    "x.po: for counts 0 to 100, one is form 0 or 1, other is form 1",
    `x.po:4: left out draft "%s\n" (context "c"): the placeholder "%9s" has no equivalent`,
    "x.po: 1 approved, 0 drafts, 1 untranslated, 1 left out",
  ]
}

test "the command line names the language that a catalog replaces, or else its report does" {
  near_misses: List<Text> = ["", "FR", "fr_CA", "fr@euro", "afr", "app.fr", "fr.po", "fr.pot"]
  names = near_misses + ["fr"]
  folders: List<Text> = each([], ["", "fr", "LC_MESSAGES"], ["..", names[each(0..names.size)]])
  name = names[each(0..names.size)]
  path = (folders + [name + if name == "fr" { each(".po", "") } else { ".po" }]).join("/")

  // The rest of the report is as it is with --language, which never gives the warning.
  var expected = for_job(job("Language: de", code: "fr", path: path), [])
  expect not expected.any(line => line.contains("Language header"))
  if not folders.has("fr") and name != "fr" {
    expected.insert(0, "{path}: its Language header says fr, so it goes to fr.json")
  }

  expect for_job(job("Language: fr", path: path), []) == expected
}
