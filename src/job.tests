import ./fixtures { rules_file }
import ./settings

const plural_entry = `msgid "a" msgid_plural "b" msgstr[0] "x" msgstr[1] "y"`

fn job(header: Str, entries: Str = plural_entry, code: Text? = none, path: Str = "x.po") -> Job {
  limits = Limits { max_count: 100, max_exceptions: 1 }
  settings = settings.Settings {
    rules: rules.parse_file(rules_file),
    code,
    limits,
    options: Options {},
  }

  run(path, "msgid \"\" msgstr {json.quote(header)}\n{entries}", settings)
}

test "the report has the correspondence, the problems and the totals" {
  entries =
    plural_entry + "\n#, fuzzy\n" + `msgctxt "c" msgid "%s\n" msgstr "%9s" msgid "d" msgstr ""`
  expect job("Language: fr_CA", entries).report() == [
    "x.po: its Language header says fr_CA, so it goes to fr_CA.json",
    "x.po: for counts 0 to 100, one is form 0 or 1, other is form 1",
    `x.po:4: left out draft "%s\n" (context "c"): the placeholder "%9s" has no equivalent`,
    "x.po: 1 approved, 0 drafts, 1 untranslated, 1 left out",
  ]
}

test "the user's language wins over the header's" {
  expect job(each("", "Language: fr"), code: "en").code == "en"
}

test "the command line names the language that a catalog replaces, or else its report does" {
  near_misses: List<Text> = ["", "FR", "fr_CA", "fr@euro", "afr", "app.fr", "fr.po", "fr.pot"]
  names = near_misses + ["fr"]
  folders: List<Text> = each([], ["", "fr", "LC_MESSAGES"], ["..", names[each(0..names.size)]])
  name = names[each(0..names.size)]
  path = (folders + [name + if name == "fr" { each(".po", "") } else { ".po" }]).join("/")

  // The rest of the report is as it is with --language, which never gives the warning.
  var expected = job("Language: de", code: "fr", path: path).report()
  expect not expected.any(line => line.contains("Language header"))
  if not folders.has("fr") and name != "fr" {
    expected.insert(0, "{path}: its Language header says fr, so it goes to fr.json")
  }

  expect job("Language: fr", path: path).report() == expected
}

test "a catalog needs a language that's safe as a file name" {
  header = each(
    "",
    "Language: ",
    "Language: ../en",
    "Language: en/x",
    "Language: .en",
    "Language: English (UK)",
  )
  expect job(header, "") fails Failed { .. }
}

test "a catalog with no plural messages needs no formula and no rules" {
  expect job("Language: xx\nPlural-Forms: nplurals=INTEGER;", `msgid "a" msgstr "b"`).report() == [
    "x.po: its Language header says xx, so it goes to xx.json",
    "x.po: 1 approved, 0 drafts, 0 untranslated, 0 left out",
  ]
}

test "rules that are missing or can't be followed stop the catalog" {
  expect job("Language: xx") fails Failed { reason: "the rules file has nothing for xx" }
  expect job("Language: overlapping") fails Failed {
    reason: "the rules for overlapping put count 3 in both one and few",
  }

  expect job("Language: en\nPlural-Forms: nplurals=2;") fails Failed {
    reason: "Plural-Forms: expected plural=",
  }

  expect job("Language: en\nPlural-Forms: nplurals=2; plural=n;") fails Failed {
    reason: "Plural-Forms: at count 2, the formula divides by zero or goes beyond nplurals",
  }
}

test "a formula that's run into another header line isn't taken for the default" {
  expect job("Language: en\nMIME-Version: 1.0Plural-Forms: nplurals=2; plural=n>1;") fails Failed {
    reason: "Plural-Forms: the header has a formula, but no line begins with this name",
  }
}

test "a formula isn't followed if gettext may have used another" {
  header = each(
    "Plural-Forms: nplurals = 2; plural = n > 1;",
    "Plural-Forms: nplurals=2; plural=n>1;\nPlural-Forms: nplurals=2; plural=n!=1;",
    "X-Old: nplurals=2; plural=n>1;\nPlural-Forms: nplurals=2; plural=n!=1;",
  )

  expect job("Language: en\n{header}") fails Failed { .. }
}
