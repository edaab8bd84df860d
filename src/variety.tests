import ./fixtures { rules_file }
import ./job { Settings }
import ./message { Options }
import ./rules
import ./survey { Limits }

fn settings() -> Settings {
  Settings {
    rules: rules.parse_file(rules_file),
    language: none,
    limits: Limits { max_count: 100, max_exceptions: 1 },
    options: Options {},
    fills_varieties: true,
  }
}

fn job_for(code: Str, entries: Str, formula: Str = "n != 1") -> Job {
  header = "Language: {code}\\nPlural-Forms: nplurals=2; plural={formula};"
  job.run("{code}.po", "msgid \"\" msgstr \"{header}\"\n{entries}", settings())
}

test "a variety's language is its code up to the first separator" {
  expect language_of(each("de_AT", "de-CH", "de@euro", "de.UTF-8", "de_AT.UTF-8@euro", "de_"))
    == "de"
  expect language_of(each("de", "deu", "de1996")) is none
}

const open = `msgid "Open" msgstr "Öffnen"`

fn gap_count(variety: Str, language: Str) -> Int {
  gaps_in(job_for("de_AT", variety), job_for("de", language)).size
}

test "an entry that's absent, untranslated or a draft is a gap" {
  own = each(
    "",
    `#~ msgid "Open" msgstr "Auf"`,
    `msgctxt "" msgid "Open" msgstr "Auf"`,
    `msgid "Open" msgstr ""`,
    "#, fuzzy\n" + `msgid "Open" msgstr "Auf"`,
    "#, fuzzy, c-format\n" + `msgid "Open" msgstr "%5d"`,
  )

  expect gap_count(own, open) == 1
}

test "an approved translation is no gap, even if it was left out" {
  own = each(
    `msgid "Open" msgstr "Auf"`,
    "#, c-format\n" + `msgid "Open" msgstr "%5d"`,
    `msgid "Open" msgid_plural "Open all" msgstr[0] "Auf" msgstr[1] "Alle auf"`,
    `msgid "Open" msgid_plural "Open all" msgstr[0] "" msgstr[1] "Alle auf"`,
  )

  expect gap_count(own, open) == 0
}

test "only the language's approved messages can fill a gap" {
  unapproved = each(
    "#, fuzzy\n{open}",
    `msgid "Open" msgstr ""`,
    "#, c-format\n" + `msgid "Open" msgstr "%5d"`,
  )
  expect gap_count("", unapproved) == 0
}
