// Tests the command with --template.
import json
import server/scenarios { CommandResult, check_all_or_nothing, read_file, run_command, write_file }
import ./command {
  app_template, french, only, refusal, saved, templated, usual, with_tool, write_catalog,
  write_template,
}
import ./fixtures { rules_file, russian_header }

test "a template gives two more files, and each such run replaces both" with scenarios {
  with_tool(() => {
    expect run_command("fr.po {usual}").exit_code == 0
    expect read_file("out/source/messages.json") is none

    expect run_command("fr.po {templated} --guess-count").exit_code == 0
    expect saved("out/source/messages.json").values()
      == [`{count, plural, =1 {# file} other {# files}}`, "Today"]
    expect json.parse(read_file("out/source/guide.json") else "").at("%d file").at("count").text()
      == "count"

    write_file("app.pot", `msgid "%x" msgstr ""`)
    write_file("ja.po", `msgid "" msgstr "Language: ja"`)
    expect run_command("ja.po {templated}").exit_code == 1
    expect read_file("out/source/messages.json") == "\{}\n"
    expect read_file("out/source/guide.json") == "\{}\n"
  })
}

test "source text is the fallback, and is never filled into a language's files" with scenarios {
  with_tool(() => {
    write_template("""
      #. Shown under the list.
      #: list.c:12 list.c:40
      #: bar.c:7
      #, c-format
      msgid "One file" msgid_plural "%d files" msgstr[0] "" msgstr[1] ""
      #: greet.c:3
      #, c-format
      msgid "Don't go, %s" msgstr ""
      msgctxt "menu" msgid "Quit" msgstr ""
      """)
    write_catalog(
      "ru",
      """
        #, c-format
        msgid "One file" msgid_plural "%d files"
        msgstr[0] "%d файл" msgstr[1] "%d файла" msgstr[2] "%d файлов"
        #, fuzzy, c-format
        msgid "Don't go, %s" msgstr "Не уходи, %s"
        """,
      russian_header,
    )

    expect run_command("ru.po {templated}") == CommandResult {
      stdout: """
        app.pot: 3 source messages, 0 left out
        ru.po: for counts 0 to 100, one is form 0, few is form 1, many is form 2
        ru.po: 1 approved, 1 draft, 1 untranslated, 0 left out

        """,
    }

    expect saved("out/source/messages.json") == Map.of_pairs([
      ("One file", `{count, plural, =1 {One file} other {{arg1, number, ::group-off} files}}`),
      ("Don't go, %s", `Don''t go, {arg1}`),
      ("menu\u{4}Quit", "Quit"),
    ])
    expect json.parse(read_file("out/source/guide.json") else "").at("One file").json()
      == `{"count":"count","arguments":{"arg1":"number"},"notes":["Shown under the list."],`
        + `"places":["list.c:12","list.c:40","bar.c:7"]}`
    expect saved("out/ru.json").keys() == ["One file"]
    expect read_file("out/drafts/ru.json") == only("Don't go, %s", `Не уходи, {arg1}`)
  })
}

test "a source message's =1 is no exception, and one that's left out gives exit code 1"
    with scenarios {
  with_tool(() => {
    days = `msgid "%d day" msgid_plural "%d days"`
    write_template("""
      #, fuzzy, c-format
      {days} msgstr[0] "" msgstr[1] ""
      #, fuzzy, c-format
      msgid "Code %x" msgstr ""
      """)
    write_catalog(
      "fr",
      "#, c-format\n{days}" + `msgstr[0] "%d jour" msgstr[1] "%d jours"`,
      "nplurals=2; plural=n > 1;",
    )
    write_catalog("de", "#, fuzzy\n{days}" + `msgstr[0] "%d Tag" msgstr[1] "%d Tage"`)

    expect run_command("fr.po de.po {templated} --max-exceptions 0") == CommandResult {
      exit_code: 1,
      stdout: """
        app.pot:11: left out "Code %x": the placeholder "%x" has no equivalent
        app.pot: 1 source message, 1 left out
        fr.po: for counts 0 to 100, one is form 0, other is form 1
        fr.po: 1 approved, 0 drafts, 1 untranslated, 0 left out
        de.po: for counts 0 to 100, one is form 0, other is form 1
        de.po: 0 approved, 1 draft, 1 untranslated, 0 left out

        """,
    }
  })
}

test "--unflagged reaches the template, which needs no header" with scenarios {
  with_tool(() => {
    write_file("app.pot", `msgid "Hi, {who}" msgstr "" msgid "Bye, {who}" msgstr ""`)
    write_catalog("de", `msgid "Hi, {who}" msgstr "Hallo, {who}"`)
    expect run_command("de.po {templated} --unflagged brace") == CommandResult {
      stdout: "app.pot: 2 source messages, 0 left out\n"
        + "de.po: 1 approved, 0 drafts, 1 untranslated, 0 left out\n",
    }
  })
}

test "an outdated catalog gets the template's placeholders" with scenarios {
  with_tool(() => {
    write_template("""
      #, python-brace-format
      msgid "One item" msgid_plural "\{n} items in \{place}" msgstr[0] "" msgstr[1] ""
      #, python-format
      msgid "One reply" msgid_plural "%(count)d replies" msgstr[0] "" msgstr[1] ""
      #, no-c-format
      msgid "100%sure" msgstr ""
      """)
    write_catalog(
      "de",
      """
        msgid "One item" msgid_plural "\{n} items"
        msgstr[0] "Ein Artikel" msgstr[1] "\{n} Artikel in \{place}"
        #, python-format
        msgid "One reply" msgid_plural "%(num)d replies"
        msgstr[0] "Eine Antwort" msgstr[1] "%(num)d Antworten"
        #, c-format
        msgid "100%sure" msgstr "100% sicher"
        """,
    )

    expect run_command("de.po {templated}") == CommandResult {
      exit_code: 1,
      stdout: """
        app.pot: 3 source messages, 0 left out
        de.po: for counts 0 to 100, one is form 0, other is form 1
        de.po:10: left out "One reply": num in "%(num)d Antworten" matches no placeholder of the source text
        de.po: 2 approved, 0 drafts, 0 untranslated, 1 left out

        """,
    }

    expect saved("out/de.json").values()
      == [`{count, plural, one {Ein Artikel} other {{n} Artikel in {place}}}`, "100% sicher"]
  })
}

test "what doesn't follow the template is only left out if there's a template" with scenarios {
  with_tool(() => {
    write_template("""
      #, c-format
      msgid "%5d row" msgid_plural "%5d rows" msgstr[0] "" msgstr[1] ""
      msgid "New message" msgid_plural "New messages" msgstr[0] "" msgstr[1] ""
      msgid "Open" msgstr ""
      msgid "Close" msgstr ""
      """)
    write_catalog(
      "de",
      """
        #, fuzzy
        msgctxt "menu" msgid "Open" msgstr "Öffnen"
        #, c-format
        msgid "%5d row" msgstr "%5d Zeile"
        msgid "New message" msgstr "Neue Nachricht"
        msgid "Gone" msgstr ""
        msgid "Close" msgid_plural "Close all" msgstr[0] "Schließen" msgstr[1] "Alle schließen"
        """,
    )

    expect run_command("de.po {templated}") == CommandResult {
      exit_code: 1,
      stdout: """
        app.pot:9: left out "%5d row": the placeholder "%5d" has no equivalent
        app.pot: 3 source messages, 1 left out
        de.po: for counts 0 to 100, one is form 0, other is form 1
        de.po:8: left out draft "Open" (context "menu"): it isn't in the template
        de.po:10: left out "%5d row": its source text was left out
        de.po:11: left out "New message": it's plural in only one of the template and the catalog
        de.po:13: left out "Close": it's plural in only one of the template and the catalog
        de.po: 0 approved, 0 drafts, 1 untranslated, 4 left out

        """,
    }

    expect run_command("de.po {usual}") == CommandResult {
      exit_code: 1,
      stdout: """
        de.po: for counts 0 to 100, one is form 0, other is form 1
        de.po:10: left out "%5d row": the placeholder "%5d" has no equivalent
        de.po: 2 approved, 1 draft, 1 untranslated, 1 left out

        """,
    }
  })
}

test "with a template, a mistake in any input changes no output" with scenarios {
  with_tool(() => {
    expect run_command("fr.po {usual} --template x.pot")
      == refusal(`"x.pot": no such file or folder`)
    expect run_command("fr.po {usual} --template fr.po")
      == refusal("fr.po: line 2: the template has a translation")
    expect run_command("fr.po x.po {templated}").exit_code == 2
    expect read_file(each("out/fr.json", "out/source/messages.json", "out/source/guide.json"))
      is none
  })
}

test "no output overwrites the template, and its files overwrite no input" with scenarios {
  with_tool(() => {
    outputs = [
      "out/fr.json", "out/drafts/fr.json", "out/source/messages.json", "out/source/guide.json",
    ]
    output = outputs[each(0..4)]
    (input, contents) =
      each(("app.pot", app_template), ("fr.po", french), ("rules.json", rules_file))
    write_file(output, contents)
    expect run_command("fr.po {templated}".replace(input, output))
      == refusal("the output would overwrite {output}")
    expect outputs.filter_map(path => read_file(path)) == [contents]
  })
}

test "whatever fails, each source file is the old one or the new one" with scenarios {
  set_time_limit(120s)
  with_tool(() => {
    write_file("old.pot", `msgid "Yesterday" msgstr ""`)
    write_file("ja.po", `msgid "" msgstr "Language: ja"`)
    expect run_command("ja.po {usual} --template old.pot").exit_code == 0
    other = each("out/source/messages.json", "out/source/guide.json")
    check_all_or_nothing("ja.po {templated}", ignored_files: [other])
  })
}
