import ./fixtures { survey_of }
import ./formula
import ./po

const catalog = """
  msgid "Open" msgstr "Öffnen"
  #, fuzzy
  msgctxt "door" msgid "Open" msgstr "Offen"
  #, fuzzy
  msgid "a file" msgid_plural "%d files" msgstr[0] "eine Datei" msgstr[1] "%d Dateien"
  msgid "Close" msgstr ""
  msgid "%s" msgstr "%5s"
  """

test "each entry ends up in one place" {
  conversion =
    convert(po.parse(catalog).entries, survey_of(formula.default_header, "en"), Options {})
  expect conversion.approved == [Message { key: "Open", text: "Öffnen" }]
  expect conversion.drafts == [
    Message { key: "door\u{4}Open", text: "Offen" },
    Message {
      key: "a file",
      text: `{count, plural, one {eine Datei} other {{arg1, number, ::group-off} Dateien}}`,
    },
  ]
  expect conversion.problems.map(problem => problem.entry.line) == [7]
  expect conversion.untranslated == 1
}

test "only a translated plural message needs a survey" {
  expect needs_survey(po.parse(catalog).entries)

  entries = po.parse(`msgid "a" msgstr "x" msgid "b" msgid_plural "c" msgstr[0] ""`).entries
  expect not needs_survey(entries)
  expect convert(entries, none, Options {}).untranslated == 1
}

test "a new catalog is a JSON object, in the old order" {
  expect to_json([]) == "\{}\n"
  expect to_json([Message { key: "b\u{4}", text: "\"é\"" }, Message { key: "a", text: "x" }]) == """
    \{
      "b\\u0004": "\\"é\\"",
      "a": "x"
    }

    """
}
