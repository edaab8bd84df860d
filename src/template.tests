import ./report

fn template(text: Str) -> Template { read("app.pot", text, Options {}) }

test "each source message has a guide, under the usual key" {
  converted = template("""
    #. Shown under the list.
    #: list.c:12 list.c:40
    msgid "One file" msgid_plural "%d files of %s" msgstr[0] "" msgstr[1] ""
    msgctxt "menu" msgid "Quit" msgstr ""
    """)

  expect converted.messages == [
    Message {
      key: "One file",
      text: `{count, plural, =1 {One file} other {{arg1, number, ::group-off} files of {arg2}}}`,
    },
    Message { key: "menu\u{4}Quit", text: "Quit" },
  ]
  expect json.normalize(converted.guide_json()) == json.normalize(
    `{"One file": {"count": "count", "arguments": {"arg1": "number", "arg2": "text"},`
      + `"notes": ["Shown under the list."], "places": ["list.c:12", "list.c:40"]},`
      + `"menu\u0004Quit": {"count": null, "arguments": {}, "notes": [], "places": []}}`
  )
  expect report.for_template(converted) == ["app.pot: 2 source messages, 0 left out"]
}

test "a message that can't be converted is listed, and fuzzy flags mean nothing" {
  converted = template("""
    #, fuzzy, c-format
    msgctxt "c" msgid "Code %x" msgstr ""
    #, fuzzy
    msgid "Open" msgstr ""
    """)

  expect converted.messages == [Message { key: "Open", text: "Open" }]
  expect converted.guide.keys() == ["Open"]
  expect report.for_template(converted) == [
    `app.pot:2: left out "Code %x" (context "c"): the placeholder "%x" has no equivalent`,
    "app.pot: 1 source message, 1 left out",
  ]
}

test "a translation is a mistake, even a draft or a single form" {
  entry = each(
    `msgid "a" msgstr "x"`,
    `msgid "%x" msgstr " "`,
    `msgid "a" msgid_plural "b" msgstr[0] "" msgstr[1] "x"`,
  )

  expect template("{each("#", "#, fuzzy")}\n{entry}") fails po.Invalid {
    line: 2,
    reason: "the template has a translation",
  }
}

test "neither a header nor an obsolete entry is a translation" {
  converted = template("""
    msgid "" msgstr "Language: \\nPlural-Forms: nplurals=INTEGER; plural=EXPRESSION;\\n"
    #~ msgid "a" msgstr "x"
    """)

  expect report.for_template(converted) == ["app.pot: 0 source messages, 0 left out"]
  expect converted.guide_json() == "\{}\n"
}
