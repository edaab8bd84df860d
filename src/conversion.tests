import ./fixtures { survey_of }
import ./formula
import ./po

const catalog = """
  msgid "Open" msgstr "Öffnen"
  #, fuzzy
  msgctxt "door" msgid "Open" msgstr "Offen"
  #, fuzzy
  msgid "a file" msgid_plural "%d files" msgstr[0] "eine Datei" msgstr[1] "%d Dateien"
  msgid "Close" msgstr ""
  msgid "%s" msgstr "%5s"
  """

test "each entry ends up in one place" {
  conversion =
    convert(po.parse(catalog).entries, survey_of(formula.default_header, "en"), Options {})
  expect conversion.approved == [Message { key: "Open", text: "Öffnen" }]
  expect conversion.drafts == [
    Message { key: "door\u{4}Open", text: "Offen" },
    Message {
      key: "a file",
      text: `{count, plural, one {eine Datei} other {{arg1, number, ::group-off} Dateien}}`,
    },
  ]
  expect conversion.problems.map(problem => problem.entry.line) == [7]
  expect conversion.untranslated == 1
}

test "only a translated plural message needs a survey" {
  expect needs_survey(po.parse(catalog).entries)

  entries = po.parse(`msgid "a" msgstr "x" msgid "b" msgid_plural "c" msgstr[0] ""`).entries
  expect not needs_survey(entries)
  expect convert(entries, none, Options {}).untranslated == 1
}

fn against(app: Str, entries: Str) -> Conversion {
  convert(
    po.parse(entries).entries,
    survey_of(formula.default_header, "en"),
    Options {},
    template.read("app.pot", app, Options {}),
  )
}

test "the template gives the format flags, and the catalog says what's a draft" {
  is_draft = each(false, true)
  conversion = against(
    "#, {each("", "fuzzy,")} no-c-format\n" + `msgid "%s" msgstr ""`,
    "#, {if is_draft { "fuzzy," } else { "" }} {each("", "c-format", "qt-format")}\n"
      + `msgid "%s" msgstr "%s!"`,
  )

  expect (if is_draft { conversion.drafts } else { conversion.approved })
    == [Message { key: "%s", text: "%s!" }]
  expect conversion.approved.size + conversion.drafts.size == 1
}

test "a catalog's own format flag doesn't count where the template has none" {
  conversion = against(`msgid "%s" msgstr ""`, "#, no-c-format\n" + `msgid "%s" msgstr "%s!"`)
  expect conversion.approved == [Message { key: "%s", text: `{arg1}!` }]
}

test "the template's plural source text names the count, and says what's a number" {
  conversion = against(
    `msgid "a" msgid_plural "%(count)s %(n)s %(n)d" msgstr[0] ""`,
    `msgid "a" msgid_plural "%(n)s" msgstr[0] "x" msgstr[1] "%(n)s"`,
  )

  expect conversion.approved[0].text == `{count_, plural, one {x} other {{n, number, ::group-off}}}`
}

test "a key that's spelled another way still gets the template's source text" {
  conversion = against(`msgid "%d\004%s" msgstr ""`, `msgctxt "%d" msgid "%s" msgstr "%s"`)
  expect conversion.approved.is_empty() and conversion.problems.size == 1
}

test "what doesn't follow the template is listed for the first reason, and isn't untranslated" {
  conversion = against(
    `msgid "%x" msgstr "" msgid "%o" msgstr "" msgid "a" msgstr "" msgid "b" msgstr ""`
      + `msgid "c" msgid_plural "d" msgstr[0] "" msgid "lacking" msgstr ""`,
    `msgctxt "" msgid "b" msgstr "%5s" msgid "%x" msgid_plural "y" msgstr[0] "z"`
      + `msgid "a" msgid_plural "y" msgstr[0] "" msgstr[1] "z" msgid "c" msgstr "z"`
      + `msgid "b" msgstr "" msgid "gone" msgstr ""`,
  )

  expect conversion.problems.map(problem => problem.reason) == [
    "it isn't in the template",
    "its source text was left out",
    "it's plural in only one of the template and the catalog",
    "it's plural in only one of the template and the catalog",
  ]
  expect conversion.approved.is_empty() and conversion.untranslated == 3
}
