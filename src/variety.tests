import ./message { Options }
import ./rules
import ./survey { Limits }

const rules_file = """
  \{
    "de": \{"one": "i = 1 and v = 0"},
    "pt": \{"one": "i = 0..1"},
    "pt-PT": \{"one": "i = 1 and v = 0"},
    "pt-XA": \{},
    "pt-XB": \{"one": "n = 1..3", "few": "n = 3..4"},
    "pt-XC": \{"one": "n = 0..3"}
  }
  """

fn settings() -> Settings {
  Settings {
    rules: rules.parse_file(rules_file),
    code: none,
    limits: Limits { max_count: 100, max_exceptions: 1 },
    options: Options {},
    fills_varieties: true,
  }
}

fn job_for(code: Str, entries: Str, formula: Str = "n != 1") -> Job {
  header = "Language: {code}\\nPlural-Forms: nplurals=2; plural={formula};"
  job.run("{code}.po", "msgid \"\" msgstr \"{header}\"\n{entries}", settings())
}

const open = `msgid "Open" msgstr "Öffnen"`

fn gap_count(variety: Str, language: Str) -> Int {
  gaps_in(job_for("de_AT", variety), [], job_for("de", language)).size
}

test "an entry that's absent, untranslated or a draft is a gap" {
  own = each(
    "",
    `#~ msgid "Open" msgstr "Auf"`,
    `msgctxt "" msgid "Open" msgstr "Auf"`,
    `msgid "Open" msgstr ""`,
    "#, fuzzy\n" + `msgid "Open" msgstr "Auf"`,
    "#, fuzzy, c-format\n" + `msgid "Open" msgstr "%5d"`,
  )

  expect gap_count(own, open) == 1
}

test "an approved translation is no gap, even if it was left out" {
  own = each(
    `msgid "Open" msgstr "Auf"`,
    "#, c-format\n" + `msgid "Open" msgstr "%5d"`,
    `msgid "Open" msgid_plural "Open all" msgstr[0] "Auf" msgstr[1] "Alle auf"`,
    `msgid "Open" msgid_plural "Open all" msgstr[0] "" msgstr[1] "Alle auf"`,
  )

  expect gap_count(own, open) == 0
}

test "only the language's approved messages can fill a gap" {
  unapproved = each(
    "#, fuzzy\n{open}",
    `msgid "Open" msgstr ""`,
    "#, c-format\n" + `msgid "Open" msgstr "%5d"`,
  )
  expect gap_count("", unapproved) == 0
}

fn filled_from(variety: Job, jobs: [Job]) -> List<Text> {
  fillings_for(variety, jobs, settings()).map(filling => filling.file_name)
}

test "a variety is only filled from a catalog with exactly a fallback's code" {
  jobs =
    ["DE", "deu", "de_CH", "de-AT", "de@EURO", "de_CH@euro", "d"].map(code => job_for(code, open))
  variety = job_for("de_AT@euro", "")
  expect filled_from(variety, jobs + [variety]).is_empty()

  language = job_for("de", open)
  expect filled_from(variety, jobs + [language]) == ["de.po"]
  expect filled_from(variety, [language, job_for("de_AT", open)]) == ["de_AT.po", "de.po"]
  expect filled_from(language, jobs + [language]).is_empty()
}

const files = `msgid "file" msgid_plural "files" msgstr[0] "ficheiro" msgstr[1] "ficheiros"`

// The variety's own formula is never the one that counts.
fn filled(code: Str, language: Job) -> Conversion {
  fill(job_for(code, "", "n == 7"), [], language, settings()).conversion
}

test "a plural message is as in its language, if the variety has no conditions of its own" {
  language = job_for("pt", files, each("n > 1", "n != 1"))
  expect language.conversion.approved.size == 1
  expect filled("pt_BR", language).approved == language.conversion.approved
}

test "a plural message keeps its wording under the variety's own conditions" {
  expect filled("pt_PT", job_for("pt", files, "n > 1")).approved.map(message => message.text)
    == [`{count, plural, =0 {ficheiro} one {ficheiro} other {ficheiros}}`]
}

test "a message that needs too many exceptions in the variety is listed, and the rest are filled" {
  conversion = filled("pt_XA", job_for("pt", files + open, "n > 1"))
  expect conversion.approved.map(message => message.key) == ["Open"]
  expect conversion.problems.map(problem => problem.reason) == [
    `category other would need 2 exceptions (the limit is 1): count 0 shows "ficheiro", `
      + `but count 2 shows "ficheiros"`,
  ]
}

test "a message that the language left out isn't filled, though it would suit the variety" {
  expect job_for("pt_XC", files, "n > 3").conversion.approved.size == 1

  conversion = filled("pt_XC", job_for("pt", files, "n > 3"))
  expect conversion.approved.is_empty() and conversion.problems.is_empty()
}

test "the variety's conditions only have to be sound if a plural message is filled" {
  expect filled("pt_XB", job_for("pt", "{open}\n#, fuzzy\n{files}")).approved.size == 1
  expect filled("pt_XB", job_for("pt", files)) fails job.Failed {
    reason: "the rules for pt_XB put count 3 in both one and few",
  }
}
