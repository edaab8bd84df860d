// These tests run the real main on a simulated machine.
import json
import server/scenarios { CommandResult, check_all_or_nothing, read_file, run_command, write_file }
import ./drawn { Entries, Pairs, Row, Small }
import ./fixtures { rules_file, russian_header }
import ./icu_reader

const french = """
  msgid "" msgstr "Language: fr\\nPlural-Forms: nplurals=2; plural=n != 1;\\n"
  msgid "%d file" msgid_plural "%d files" msgstr[0] "%d fichier" msgstr[1] "%d fichiers"
  #, fuzzy
  msgid "Today" msgstr "Aujourd'hui"
  """

const arg1 = `{arg1, number, ::group-off}`

const french_message: Text =
  "\{count, plural, =0 \{{arg1} fichiers} one \{{arg1} fichier} other \{{arg1} fichiers}}"

const japanese = `msgid "" msgstr "Language: ja" msgid "{who}" msgstr "{who}さん"`
const usual = "--rules rules.json --out out --max-count 100"

const app_template = """
  msgid "%d file" msgid_plural "%d files" msgstr[0] "" msgstr[1] ""
  msgid "Today" msgstr ""
  """

fn with_tool(scene: fn()) {
  files = [
    ("rules.json", rules_file),
    ("fr.po", french),
    ("ja.po", japanese),
    ("app.pot", app_template),
  ]
  scenarios.run(main, autostart: false, files: files.map(x => (x.0, x.1.bytes)), scene)
}

fn only(key: Str, text: Str) -> Text { "\{\n  \"{key}\": \"{text}\"\n}\n" }

fn refusal(reason: Str) -> CommandResult {
  CommandResult { exit_code: 2, stderr: "replural: {reason}\n" }
}

test "approved messages and drafts go to separate files" with scenarios {
  with_tool(() => {
    expect run_command("fr.po {usual}") == CommandResult {
      stdout: "fr.po: for counts 0 to 100, one is form 0 or 1, other is form 1\n"
        + "fr.po: 1 approved, 1 draft, 0 untranslated, 0 left out\n",
    }

    expect read_file("out/fr.json") == only("%d file", french_message)
    expect read_file("out/drafts/fr.json") == only("Today", "Aujourd''hui")
  })
}

test "a message that has become a draft doesn't stay approved" with scenarios {
  with_tool(() => {
    expect run_command("fr.po {usual}").exit_code == 0
    write_file("fr.po", french.replace("#, fuzzy", "").replace(`msgid "%d`, "#, fuzzy\nmsgid \"%d"))
    expect run_command("fr.po {usual}").exit_code == 0
    expect read_file("out/fr.json") == only("Today", "Aujourd''hui")
    expect read_file("out/drafts/fr.json") == only("%d file", french_message)
  })
}

test "a message that's left out gives exit code 1, and the rest is written" with scenarios {
  with_tool(() => {
    result = run_command("fr.po {usual} --max-exceptions 0")
    expect result.exit_code == 1
    expect result.stdout.lines()[1]
      == `fr.po:2: left out "%d file": category one would need 1 exception `
        + `(the limit is 0): count 0 shows "%d fichiers", but count 1 shows "%d fichier"`
    expect read_file("out/fr.json") == "\{}\n"
    expect read_file("out/drafts/fr.json") == only("Today", "Aujourd''hui")
  })
}

test "the options reach every catalog" with scenarios {
  with_tool(() => {
    expect run_command("fr.po ja.po {usual}").exit_code == 1
    expect run_command("fr.po ja.po {usual} --unflagged brace").exit_code == 0
    expect read_file("out/ja.json") == only(`{who}`, `{who}さん`)

    expect run_command("fr.po {usual} --language en --guess-count").exit_code == 0
    expect read_file("out/en.json")
      == only("%d file", `{count, plural, one {# fichier} other {# fichiers}}`)
  })
}

test "a number that isn't the count keeps its own value" with scenarios {
  with_tool(() => {
    write_file(
      "en.po",
      `msgid "Line %d has an error" msgid_plural "Line %d has errors" msgstr[0] "%d" msgstr[1] "b"`
        + `msgid "%(count)s of %(all)d" msgid_plural "b" msgstr[0] "%(count)s" msgstr[1] "b"`,
    )

    expect run_command("en.po {usual} --language en").exit_code == 0
    expect saved("out/en.json").values() == [
      `{count, plural, one {{arg1, number, ::group-off}} other {b}}`,
      `{count_, plural, one {{count}} other {b}}`,
    ]
  })
}

test "a mistake in any input changes no output" with scenarios {
  with_tool(() => {
    write_file("bad.po", "\nmsgid")
    expect run_command("fr.po bad.po {usual}")
      == refusal("bad.po: line 2: expected a quoted string")
    expect run_command("fr.po x.po {usual}") == refusal(`"x.po": no such file or folder`)
    expect run_command("fr.po ./fr.po {usual}")
      == refusal("fr.po and ./fr.po are both for fr; give each its own --out")
    expect run_command("fr.po --rules fr.po --out out").exit_code == 2
    expect run_command("fr.po {usual} --max-exceptions -1").exit_code == 2
    expect run_command(usual).exit_code == 2
    expect read_file("out/fr.json") is none
  })
}

test "an input is never overwritten" with scenarios {
  with_tool(() => {
    write_file("fr.json", rules_file)
    expect run_command("fr.po --rules fr.json --out . --max-count 9")
      == refusal("the output would overwrite fr.json")
    expect read_file("fr.json") == rules_file

    write_file("out/drafts/ja.json", japanese)
    expect run_command("fr.po out/drafts/ja.json {usual}")
      == refusal("the output would overwrite out/drafts/ja.json")
    expect read_file("out/drafts/ja.json") == japanese and read_file("out/fr.json") is none
  })
}

test "an output that can't be written gives exit code 3" with scenarios {
  with_tool(() => {
    write_file("out", "")
    expect run_command("fr.po {usual}").exit_code == 3
  })
}

test "whatever fails, the approved catalog is the old one or the new one" with scenarios {
  with_tool(() => {
    expect run_command("ja.po {usual} --language fr").exit_code == 1
    check_all_or_nothing("fr.po {usual}", ignored_files: ["out/drafts/fr.json"])
  })
}

fn saved(path: Str) -> Map<Text, Text> {
  json.try_decode<Map<Text, Text>>(read_file(path) else "") else panic("{path} isn't a catalog")
}

const templated: Text = "{usual} --template app.pot"

test "a template gives two more files, and each such run replaces both" with scenarios {
  with_tool(() => {
    expect run_command("fr.po {usual}").exit_code == 0
    expect read_file("out/source/messages.json") is none

    expect run_command("fr.po {templated} --guess-count").exit_code == 0
    expect saved("out/source/messages.json").values()
      == [`{count, plural, =1 {# file} other {# files}}`, "Today"]
    expect json.parse(read_file("out/source/guide.json") else "").at("%d file").at("count").text()
      == "count"

    write_file("app.pot", `msgid "%x" msgstr ""`)
    write_file("ja.po", `msgid "" msgstr "Language: ja"`)
    expect run_command("ja.po {templated}").exit_code == 1
    expect read_file("out/source/messages.json") == "\{}\n"
    expect read_file("out/source/guide.json") == "\{}\n"
  })
}

test "with a template, a mistake in any input changes no output" with scenarios {
  with_tool(() => {
    expect run_command("fr.po {usual} --template x.pot")
      == refusal(`"x.pot": no such file or folder`)
    expect run_command("fr.po {usual} --template fr.po")
      == refusal("fr.po: line 2: the template has a translation")
    expect run_command("fr.po x.po {templated}").exit_code == 2
    expect read_file(each("out/fr.json", "out/source/messages.json", "out/source/guide.json"))
      is none
  })
}

test "no output overwrites the template, and its files overwrite no input" with scenarios {
  with_tool(() => {
    outputs = [
      "out/fr.json", "out/drafts/fr.json", "out/source/messages.json", "out/source/guide.json",
    ]
    output = outputs[each(0..4)]
    (input, contents) =
      each(("app.pot", app_template), ("fr.po", french), ("rules.json", rules_file))
    write_file(output, contents)
    expect run_command("fr.po {templated}".replace(input, output))
      == refusal("the output would overwrite {output}")
    expect outputs.filter_map(path => read_file(path)) == [contents]
  })
}

test "whatever fails, each source file is the old one or the new one" with scenarios {
  set_time_limit(120s)
  with_tool(() => {
    write_file("old.pot", `msgid "Yesterday" msgstr ""`)
    write_file("ja.po", `msgid "" msgstr "Language: ja"`)
    expect run_command("ja.po {usual} --template old.pot").exit_code == 0
    other = each("out/source/messages.json", "out/source/guide.json")
    check_all_or_nothing("ja.po {templated}", ignored_files: [other])
  })
}

// The first entry is on line 7.
fn write_catalog(language: Str, entries: Str, formula: Str = "nplurals=2; plural=n != 1;") {
  write_file(
    "{language}.po",
    """
      msgid ""
      msgstr ""
      "Language: {language}\\n"
      "Content-Type: text/plain; charset=UTF-8\\n"
      "Plural-Forms: {formula}\\n"

      {entries}
      """,
  )
}

// The first entry is on line 8.
fn write_template(entries: Str) {
  write_file(
    "app.pot",
    """
      #, fuzzy
      msgid ""
      msgstr ""
      "Language: \\n"
      "Content-Type: text/plain; charset=CHARSET\\n"
      "Plural-Forms: nplurals=INTEGER; plural=EXPRESSION;\\n"

      {entries}
      """,
  )
}

test "source text is the fallback, and is never filled into a language's files" with scenarios {
  with_tool(() => {
    write_template("""
      #. Shown under the list.
      #: list.c:12 list.c:40
      #: bar.c:7
      #, c-format
      msgid "One file" msgid_plural "%d files" msgstr[0] "" msgstr[1] ""
      #: greet.c:3
      #, c-format
      msgid "Don't go, %s" msgstr ""
      msgctxt "menu" msgid "Quit" msgstr ""
      """)
    write_catalog(
      "ru",
      """
        #, c-format
        msgid "One file" msgid_plural "%d files"
        msgstr[0] "%d файл" msgstr[1] "%d файла" msgstr[2] "%d файлов"
        #, fuzzy, c-format
        msgid "Don't go, %s" msgstr "Не уходи, %s"
        """,
      russian_header,
    )

    expect run_command("ru.po {templated}") == CommandResult {
      stdout: """
        app.pot: 3 source messages, 0 left out
        ru.po: for counts 0 to 100, one is form 0, few is form 1, many is form 2
        ru.po: 1 approved, 1 draft, 1 untranslated, 0 left out

        """,
    }

    expect saved("out/source/messages.json") == Map.of_pairs([
      ("One file", `{count, plural, =1 {One file} other {{arg1, number, ::group-off} files}}`),
      ("Don't go, %s", `Don''t go, {arg1}`),
      ("menu\u{4}Quit", "Quit"),
    ])
    expect json.parse(read_file("out/source/guide.json") else "").at("One file").json()
      == `{"count":"count","arguments":{"arg1":"number"},"notes":["Shown under the list."],`
        + `"places":["list.c:12","list.c:40","bar.c:7"]}`
    expect saved("out/ru.json").keys() == ["One file"]
    expect read_file("out/drafts/ru.json") == only("Don't go, %s", `Не уходи, {arg1}`)
  })
}

test "an outdated catalog gets the template's placeholders" with scenarios {
  with_tool(() => {
    write_template("""
      #, python-brace-format
      msgid "One item" msgid_plural "\{n} items in \{place}" msgstr[0] "" msgstr[1] ""
      #, python-format
      msgid "One reply" msgid_plural "%(count)d replies" msgstr[0] "" msgstr[1] ""
      #, no-c-format
      msgid "100%sure" msgstr ""
      """)
    write_catalog(
      "de",
      """
        msgid "One item" msgid_plural "\{n} items"
        msgstr[0] "Ein Artikel" msgstr[1] "\{n} Artikel in \{place}"
        #, python-format
        msgid "One reply" msgid_plural "%(num)d replies"
        msgstr[0] "Eine Antwort" msgstr[1] "%(num)d Antworten"
        #, c-format
        msgid "100%sure" msgstr "100% sicher"
        """,
    )

    expect run_command("de.po {templated}") == CommandResult {
      exit_code: 1,
      stdout: """
        app.pot: 3 source messages, 0 left out
        de.po: for counts 0 to 100, one is form 0, other is form 1
        de.po:10: left out "One reply": num in "%(num)d Antworten" matches no placeholder of the source text
        de.po: 2 approved, 0 drafts, 0 untranslated, 1 left out

        """,
    }

    expect saved("out/de.json").values()
      == [`{count, plural, one {Ein Artikel} other {{n} Artikel in {place}}}`, "100% sicher"]
  })
}

test "what doesn't follow the template is only left out if there's a template" with scenarios {
  with_tool(() => {
    write_template("""
      #, c-format
      msgid "%5d row" msgid_plural "%5d rows" msgstr[0] "" msgstr[1] ""
      msgid "New message" msgid_plural "New messages" msgstr[0] "" msgstr[1] ""
      msgid "Open" msgstr ""
      msgid "Close" msgstr ""
      """)
    write_catalog(
      "de",
      """
        #, fuzzy
        msgctxt "menu" msgid "Open" msgstr "Öffnen"
        #, c-format
        msgid "%5d row" msgstr "%5d Zeile"
        msgid "New message" msgstr "Neue Nachricht"
        msgid "Gone" msgstr ""
        msgid "Close" msgid_plural "Close all" msgstr[0] "Schließen" msgstr[1] "Alle schließen"
        """,
    )

    expect run_command("de.po {templated}") == CommandResult {
      exit_code: 1,
      stdout: """
        app.pot:9: left out "%5d row": the placeholder "%5d" has no equivalent
        app.pot: 3 source messages, 1 left out
        de.po: for counts 0 to 100, one is form 0, other is form 1
        de.po:8: left out draft "Open" (context "menu"): it isn't in the template
        de.po:10: left out "%5d row": its source text was left out
        de.po:11: left out "New message": it's plural in only one of the template and the catalog
        de.po:13: left out "Close": it's plural in only one of the template and the catalog
        de.po: 0 approved, 0 drafts, 1 untranslated, 4 left out

        """,
    }

    expect run_command("de.po {usual}") == CommandResult {
      exit_code: 1,
      stdout: """
        de.po: for counts 0 to 100, one is form 0, other is form 1
        de.po:10: left out "%5d row": the placeholder "%5d" has no equivalent
        de.po: 2 approved, 1 draft, 1 untranslated, 1 left out

        """,
    }
  })
}

test "a source message's =1 is no exception, and one that's left out gives exit code 1"
    with scenarios {
  with_tool(() => {
    days = `msgid "%d day" msgid_plural "%d days"`
    write_template("""
      #, fuzzy, c-format
      {days} msgstr[0] "" msgstr[1] ""
      #, fuzzy, c-format
      msgid "Code %x" msgstr ""
      """)
    write_catalog(
      "fr",
      "#, c-format\n{days}" + `msgstr[0] "%d jour" msgstr[1] "%d jours"`,
      "nplurals=2; plural=n > 1;",
    )
    write_catalog("de", "#, fuzzy\n{days}" + `msgstr[0] "%d Tag" msgstr[1] "%d Tage"`)

    expect run_command("fr.po de.po {templated} --max-exceptions 0") == CommandResult {
      exit_code: 1,
      stdout: """
        app.pot:11: left out "Code %x": the placeholder "%x" has no equivalent
        app.pot: 1 source message, 1 left out
        fr.po: for counts 0 to 100, one is form 0, other is form 1
        fr.po: 1 approved, 0 drafts, 1 untranslated, 0 left out
        de.po: for counts 0 to 100, one is form 0, other is form 1
        de.po: 0 approved, 1 draft, 1 untranslated, 0 left out

        """,
    }
  })
}

test "--unflagged reaches the template, which needs no header" with scenarios {
  with_tool(() => {
    write_file("app.pot", `msgid "Hi, {who}" msgstr "" msgid "Bye, {who}" msgstr ""`)
    write_catalog("de", `msgid "Hi, {who}" msgstr "Hallo, {who}"`)
    expect run_command("de.po {templated} --unflagged brace") == CommandResult {
      stdout: "app.pot: 2 source messages, 0 left out\n"
        + "de.po: 1 approved, 0 drafts, 1 untranslated, 0 left out\n",
    }
  })
}

const unclear =
  "it has no format flag, and its placeholders are unclear; add a flag or use --unflagged"

test "with no format flag, a word after % isn't taken for a placeholder" with scenarios {
  with_tool(() => {
    write_catalog(
      "de",
      """
        msgid "Welcome, %user" msgstr "Willkommen, %user"
        msgid "%ds left" msgstr "noch %d s"
        msgid "Hi, %s!" msgstr "Hallo, %s!"
        msgid "%d seconds" msgstr "%ds"
        msgid "%d%% done" msgstr "%d%% fertig"
        #, c-format
        msgid "%dkB free" msgstr "%dkB frei"
        """,
    )

    expect run_command("de.po {usual}") == CommandResult {
      exit_code: 1,
      stdout: """
        de.po:7: left out "Welcome, %user": {unclear}
        de.po:8: left out "%ds left": {unclear}
        de.po: 4 approved, 0 drafts, 0 untranslated, 2 left out

        """,
    }

    expect run_command("de.po {usual} --unflagged plain").exit_code == 0
    expect saved("out/de.json")["Welcome, %user"] == "Willkommen, %user"
  })
}

const as_character = "shows a number as a character, which has no equivalent"

test "a translation that shows a number as a character is listed" with scenarios {
  with_tool(() => {
    write_catalog(
      "de",
      """
        #, python-format
        msgid "Key %(k)c (code %(k)d)" msgstr "Taste %(k)c (Code %(k)d)"
        #, c-format
        msgid "Press %1$c (%1$d)" msgstr "Drücke %1$c"
        #, c-format
        msgid "Byte %1$c is %1$d" msgstr "Das Byte ist %1$d"
        #, c-format
        msgid "Option %c takes %d" msgstr "Option %c nimmt %d"
        """,
    )

    expect run_command("de.po {usual}") == CommandResult {
      exit_code: 1,
      stdout: """
        de.po:8: left out "Key %(k)c (code %(k)d)": k in "Taste %(k)c (Code %(k)d)" {as_character}
        de.po:10: left out "Press %1$c (%1$d)": arg1 in "Drücke %1$c" {as_character}
        de.po: 2 approved, 0 drafts, 0 untranslated, 2 left out

        """,
    }

    expect saved("out/de.json").values()
      == ["Das Byte ist {arg1}", `Option {arg1} nimmt {arg2, number, ::group-off}`]
  })
}

test "source text with a word after %, or a number as a character, is listed" with scenarios {
  with_tool(() => {
    write_template("""
      msgid "One item" msgid_plural "%count items" msgstr[0] "" msgstr[1] ""
      #, c-format
      msgid "Key %1$c (code %1$d)" msgstr ""
      msgid "Open" msgstr ""
      """)
    write_catalog(
      "de",
      """
        msgid "One item" msgid_plural "%count items" msgstr[0] "Ein Artikel" msgstr[1] "%count Artikel"
        #, c-format
        msgid "Key %1$c (code %1$d)" msgstr "Code %1$d"
        msgid "Open" msgstr "Öffnen"
        """,
    )

    expect run_command("de.po {templated}") == CommandResult {
      exit_code: 1,
      stdout: """
        app.pot:8: left out "One item": {unclear}
        app.pot:10: left out "Key %1$c (code %1$d)": arg1 in "Key %1$c (code %1$d)" {as_character}
        app.pot: 1 source message, 2 left out
        de.po: for counts 0 to 100, one is form 0, other is form 1
        de.po:7: left out "One item": its source text was left out
        de.po:9: left out "Key %1$c (code %1$d)": its source text was left out
        de.po: 1 approved, 0 drafts, 0 untranslated, 2 left out

        """,
    }
  })
}

test "a plain placeholder keeps its decimals beside a grouped one" with scenarios {
  with_tool(() => {
    rate = "#, python-brace-format\n" + `msgid "Rate {x} ({x:,})"`
    write_template(rate + ` msgstr ""`)
    write_catalog("de", rate + ` msgstr "Kurs {x} ({x:,})"`)

    expect run_command("de.po {templated}") == CommandResult {
      stdout: "app.pot: 1 source message, 0 left out\n"
        + "de.po: 1 approved, 0 drafts, 0 untranslated, 0 left out\n",
    }

    numbers = `{x, number, ::precision-unlimited group-off} ({x, number, ::precision-unlimited})`
    expect saved("out/de.json").values() == ["Kurs {numbers}"]
    expect saved("out/source/messages.json").values() == ["Rate {numbers}"]
    expect read_file("out/source/guide.json") is some(guide) and guide.contains(`"x": "number"`)
  })
}

test "a catalog whose path doesn't name its header's language says where it goes" with scenarios {
  with_tool(() => {
    catalogs = [
      ("po/sr@latin.po", "sr"),
      ("locale/de/LC_MESSAGES/app.po", "de"),
      ("locale/ta/LC_MESSAGES/app.po", "en_ZA"),
      ("po/ca.po", "ca"),
    ]
    for (path, code) in catalogs {
      write_file(path, "msgid \"\" msgstr \"Language: {code}\" msgid \"a\" msgstr \"{path}\"")
    }

    expect run_command("{catalogs.map(catalog => catalog.0).join(" ")} {usual}") == CommandResult {
      stdout: """
        po/sr@latin.po: its Language header says sr, so it goes to sr.json
        po/sr@latin.po: 1 approved, 0 drafts, 0 untranslated, 0 left out
        locale/de/LC_MESSAGES/app.po: 1 approved, 0 drafts, 0 untranslated, 0 left out
        locale/ta/LC_MESSAGES/app.po: its Language header says en_ZA, so it goes to en_ZA.json
        locale/ta/LC_MESSAGES/app.po: 1 approved, 0 drafts, 0 untranslated, 0 left out
        po/ca.po: 1 approved, 0 drafts, 0 untranslated, 0 left out

        """,
    }

    expect read_file("out/sr.json") == only("a", "po/sr@latin.po")
    expect run_command("po/sr@latin.po {usual} --language de") == CommandResult {
      stdout: "po/sr@latin.po: 1 approved, 0 drafts, 0 untranslated, 0 left out\n",
    }
  })
}

const filling: Text = "{usual} --fill-varieties"

test "a variety gets the messages that it lacks from its language, if that's asked for"
    with scenarios {
  with_tool(() => {
    write_catalog(
      "de",
      """
        msgid "January" msgstr "Januar"
        msgid "Open" msgstr "Öffnen"
        #, c-format
        msgid "%d file" msgid_plural "%d files" msgstr[0] "%d Datei" msgstr[1] "%d Dateien"
        """,
    )
    write_catalog(
      "de_AT",
      """
        msgid "January" msgstr "Jänner"
        msgid "Open" msgstr ""
        #, c-format
        msgid "%d bag" msgid_plural "%d bags" msgstr[0] "%d Sackerl" msgstr[1] "%d Sackerln"
        """,
    )

    report = """
      de.po: for counts 0 to 100, one is form 0, other is form 1
      de.po: 3 approved, 0 drafts, 0 untranslated, 0 left out
      de_AT.po: for counts 0 to 100, one is form 0, other is form 1
      de_AT.po: 2 approved, 0 drafts, 1 untranslated, 0 left out

      """
    expect run_command("de.po de_AT.po {usual}") == CommandResult { stdout: report }
    expect saved("out/de_AT.json").keys() == ["January", "%d bag"]

    expect run_command("de.po de_AT.po {filling}")
      == CommandResult { stdout: report + "de_AT.po: 2 filled from de.po\n" }
    austrian = saved("out/de_AT.json")
    expect austrian.keys() == ["January", "%d bag", "Open", "%d file"]
    expect austrian["January"] == "Jänner" and austrian["Open"] == "Öffnen"
    expect austrian["%d file"] == saved("out/de.json")["%d file"]
  })
}

test "a variety's draft is filled and stays a draft, and its language's fills nothing"
    with scenarios {
  with_tool(() => {
    write_catalog(
      "de",
      """
        msgid "Open" msgstr "Öffnen"
        #, fuzzy
        msgid "Save" msgstr "Speichern"
        msgid "Quit" msgstr ""
        """,
    )
    write_catalog("de_AT", "#, fuzzy\n" + `msgid "Open" msgstr "Aufmachen"`)

    expect run_command("de_AT.po de.po {filling}") == CommandResult {
      stdout: """
        de_AT.po: 0 approved, 1 draft, 0 untranslated, 0 left out
        de_AT.po: 1 filled from de.po
        de.po: 1 approved, 1 draft, 1 untranslated, 0 left out

        """,
    }

    expect read_file("out/de_AT.json") == only("Open", "Öffnen")
    expect read_file("out/drafts/de_AT.json") == only("Open", "Aufmachen")
  })
}

test "a left-out draft is filled, and a left-out approved translation isn't" with scenarios {
  with_tool(() => {
    write_catalog(
      "de",
      """
        msgid "Row %d" msgstr "Zeile %d"
        msgid "Page %d" msgstr "Seite %d"
        #, c-format
        msgid "Code %d" msgstr "Code %x"
        """,
    )
    write_catalog(
      "de_AT",
      """
        #, c-format
        msgid "Row %d" msgstr "Reihe %5d"
        #, c-format, fuzzy
        msgid "Page %d" msgstr "Blatt %5d"
        """,
    )

    expect run_command("de.po de_AT.po {filling}") == CommandResult {
      exit_code: 1,
      stdout: """
        de.po:10: left out "Code %d": the placeholder "%x" has no equivalent
        de.po: 2 approved, 0 drafts, 0 untranslated, 1 left out
        de_AT.po:8: left out "Row %d": the placeholder "%5d" has no equivalent
        de_AT.po:10: left out draft "Page %d": the placeholder "%5d" has no equivalent
        de_AT.po: 0 approved, 0 drafts, 0 untranslated, 2 left out
        de_AT.po: 1 filled from de.po

        """,
    }

    expect read_file("out/de_AT.json") == only("Page %d", "Seite {arg1}")
  })
}

test "a variety with an @ ending is filled in gettext's order" with scenarios {
  with_tool(() => {
    write_catalog("sr_RS@latin", `msgid "Save" msgstr "Sačuvaj"`)
    write_catalog("sr@latin", `msgid "Open" msgstr "Otvori"`)
    write_catalog("sr_RS", `msgid "Open" msgstr "Отвори (РС)" msgid "Quit" msgstr "Изађи (РС)"`)
    write_catalog(
      "sr",
      """
        msgid "Open" msgstr "Отвори" msgid "Quit" msgstr "Изађи"
        msgid "Help" msgstr "Помоћ" msgid "Save" msgstr "Сачувај"
        """,
    )

    expect run_command("sr_RS@latin.po sr.po sr_RS.po sr@latin.po {filling}") == CommandResult {
      stdout: """
        sr_RS@latin.po: 1 approved, 0 drafts, 0 untranslated, 0 left out
        sr_RS@latin.po: 1 filled from sr@latin.po
        sr_RS@latin.po: 1 filled from sr_RS.po
        sr_RS@latin.po: 1 filled from sr.po
        sr.po: 4 approved, 0 drafts, 0 untranslated, 0 left out
        sr_RS.po: 2 approved, 0 drafts, 0 untranslated, 0 left out
        sr_RS.po: 2 filled from sr.po
        sr@latin.po: 1 approved, 0 drafts, 0 untranslated, 0 left out
        sr@latin.po: 3 filled from sr.po

        """,
    }

    expect saved("out/sr_RS@latin.json").values() == ["Sačuvaj", "Otvori", "Изађи (РС)", "Помоћ"]
  })
}

test "a left-out translation keeps later catalogs from filling a gap, and a draft doesn't"
    with scenarios {
  with_tool(() => {
    write_catalog("sr", `msgid "Row %d" msgstr "Ред %d" msgid "Open" msgstr "Отвори"`)
    write_catalog(
      "sr@latin",
      """
        #, c-format
        msgid "Row %d" msgstr "Red %5d"
        #, fuzzy
        msgid "Open" msgstr "Otvori"
        """,
    )
    write_catalog("sr_RS@latin", `msgid "Save" msgstr "Sačuvaj"`)
    write_catalog("ca_ES@valencia", `msgid "Quit" msgstr ""`)
    write_catalog("ca@valencia", `msgid "Quit" msgstr "Ix"`)

    catalogs = "sr.po sr@latin.po sr_RS@latin.po ca_ES@valencia.po ca@valencia.po"
    expect run_command("{catalogs} {filling}") == CommandResult {
      exit_code: 1,
      stdout: """
        sr.po: 2 approved, 0 drafts, 0 untranslated, 0 left out
        sr@latin.po:8: left out "Row %d": the placeholder "%5d" has no equivalent
        sr@latin.po: 0 approved, 1 draft, 0 untranslated, 1 left out
        sr@latin.po: 1 filled from sr.po
        sr_RS@latin.po: 1 approved, 0 drafts, 0 untranslated, 0 left out
        sr_RS@latin.po: 0 filled from sr@latin.po
        sr_RS@latin.po: 1 filled from sr.po
        ca_ES@valencia.po: 0 approved, 0 drafts, 1 untranslated, 0 left out
        ca_ES@valencia.po: 1 filled from ca@valencia.po
        ca@valencia.po: 1 approved, 0 drafts, 0 untranslated, 0 left out

        """,
    }

    expect saved("out/sr_RS@latin.json").values() == ["Sačuvaj", "Отвори"]
    expect read_file("out/ca_ES@valencia.json") == only("Quit", "Ix")
  })
}

test "varieties with no @ don't fill each other, and nor does an earlier run's file"
    with scenarios {
  with_tool(() => {
    write_catalog("de_AT", `msgid "January" msgstr "Jänner"`)
    write_catalog("de_CH", `msgid "Close" msgstr "Schliessen"`)
    write_catalog("ca", `msgid "Open" msgstr "Obre"`)
    write_file("out/de.json", only("Open", "Öffnen"))

    expect run_command("de_AT.po de_CH.po ca.po {filling}") == CommandResult {
      stdout: """
        de_AT.po: 1 approved, 0 drafts, 0 untranslated, 0 left out
        de_CH.po: 1 approved, 0 drafts, 0 untranslated, 0 left out
        ca.po: 1 approved, 0 drafts, 0 untranslated, 0 left out

        """,
    }

    expect read_file("out/de_AT.json") == only("January", "Jänner")
  })
}

test "catalogs are matched by their codes, and named as they were given" with scenarios {
  with_tool(() => {
    for (name, code, entries) in [
      (
        "catalan",
        "ca",
        `msgid "Quit" msgstr "Surt" msgctxt "game" msgid "Quit" msgstr "Surt del joc"`,
      ),
      ("valencian", "ca@valencia", `msgid "Quit" msgstr "Ix"`),
      ("german", "de", `msgid "Close" msgstr "Schließen"`),
      ("swiss", "de-CH", `msgid "Close" msgstr "Schliessen"`),
    ] {
      write_file("po/{name}.po", "msgid \"\" msgstr \"Language: {code}\" {entries}")
    }

    expect run_command("po/valencian.po po/catalan.po po/swiss.po po/german.po {filling}")
      == CommandResult {
        stdout: """
          po/valencian.po: its Language header says ca@valencia, so it goes to ca@valencia.json
          po/valencian.po: 1 approved, 0 drafts, 0 untranslated, 0 left out
          po/valencian.po: 1 filled from po/catalan.po
          po/catalan.po: its Language header says ca, so it goes to ca.json
          po/catalan.po: 2 approved, 0 drafts, 0 untranslated, 0 left out
          po/swiss.po: its Language header says de-CH, so it goes to de-CH.json
          po/swiss.po: 1 approved, 0 drafts, 0 untranslated, 0 left out
          po/swiss.po: 0 filled from po/german.po
          po/german.po: its Language header says de, so it goes to de.json
          po/german.po: 1 approved, 0 drafts, 0 untranslated, 0 left out

          """,
      }

    expect saved("out/ca@valencia.json").values() == ["Ix", "Surt del joc"]
  })
}

test "with a template, a variety only gets messages that are in it" with scenarios {
  with_tool(() => {
    write_template(`msgid "January" msgstr "" msgid "Open" msgstr "" msgid "Quit" msgstr ""`)
    write_catalog(
      "de",
      `msgid "January" msgstr "Januar" msgid "Open" msgstr "Öffnen" msgid "Print" msgstr "Drucken"`,
    )
    write_catalog("de_AT", `msgid "January" msgstr "Jänner"`)

    expect run_command("de.po de_AT.po {filling} --template app.pot") == CommandResult {
      exit_code: 1,
      stdout: """
        app.pot: 3 source messages, 0 left out
        de.po:7: left out "Print": it isn't in the template
        de.po: 2 approved, 0 drafts, 1 untranslated, 1 left out
        de_AT.po: 1 approved, 0 drafts, 2 untranslated, 0 left out
        de_AT.po: 1 filled from de.po

        """,
    }

    expect saved("out/de_AT.json").values() == ["Jänner", "Öffnen"]
  })
}

fn write_portuguese(variety_rules: Str) {
  write_file("rules.json", `{"pt": {"one": "i = 0..1"}, "pt-PT": ` + variety_rules + "}")
  write_catalog("pt_PT", "")
  write_catalog(
    "pt",
    `msgid "day" msgid_plural "days" msgstr[0] "dia" msgstr[1] "dias" msgid "Open" msgstr "Abrir"`,
    "nplurals=2; plural=n > 1;",
  )
}

test "a message that can't be filled faithfully is listed, and gives exit code 1" with scenarios {
  with_tool(() => {
    write_portuguese(`{"one": "i = 1 and v = 0"}`)
    expect run_command("pt.po pt_PT.po {filling}").exit_code == 0
    expect saved("out/pt_PT.json")["day"] == `{count, plural, =0 {dia} one {dia} other {dias}}`

    expect run_command("pt.po pt_PT.po {filling} --max-exceptions 0") == CommandResult {
      exit_code: 1,
      stdout: """
        pt.po: for counts 0 to 100, one is form 0, other is form 1
        pt.po: 2 approved, 0 drafts, 0 untranslated, 0 left out
        pt_PT.po: filling from pt.po:7: left out "day": category other would need 1 exception (the limit is 0): count 0 shows "dia", but count 2 shows "dias"
        pt_PT.po: 0 approved, 0 drafts, 0 untranslated, 0 left out
        pt_PT.po: 1 filled from pt.po

        """,
    }

    expect read_file("out/pt_PT.json") == only("Open", "Abrir")
  })
}

test "a message that's listed while filling isn't filled by a later catalog" with scenarios {
  with_tool(() => {
    write_file("rules.json", `{"pt": {"one": "i = 0..1"}, "pt-PT": {"one": "i = 1 and v = 0"}}`)
    (day, hour) = (`msgid "day" msgid_plural "days"`, `msgid "hour" msgid_plural "hours"`)
    formula = "nplurals=2; plural=n > 1;"
    write_catalog("pt_PT@old", "")
    write_catalog("pt@old", day + ` msgstr[0] "dya" msgstr[1] "dyas"`, formula)
    write_catalog("pt_PT", day + ` msgstr[0] "dia" msgstr[1] "dias"`)
    write_catalog("pt", hour + ` msgstr[0] "hora" msgstr[1] "horas"`, formula)

    result = run_command("pt.po pt_PT.po pt@old.po pt_PT@old.po {filling} --max-exceptions 0")
    excess = "category other would need 1 exception (the limit is 0)"
    expect result.exit_code == 1 and result.stdout.ends_with("""
      pt@old.po: 1 filled from pt.po
      pt_PT@old.po: filling from pt@old.po:7: left out "day": {excess}: count 0 shows "dya", but count 2 shows "dyas"
      pt_PT@old.po: filling from pt.po:7: left out "hour": {excess}: count 0 shows "hora", but count 2 shows "horas"
      pt_PT@old.po: 0 approved, 0 drafts, 0 untranslated, 0 left out
      pt_PT@old.po: 0 filled from pt@old.po
      pt_PT@old.po: 0 filled from pt_PT.po
      pt_PT@old.po: 0 filled from pt.po

      """)
    expect read_file("out/pt_PT@old.json") == "\{}\n"
  })
}

test "a mistake in the conditions that filling needs changes no output" with scenarios {
  with_tool(() => {
    write_portuguese(`{"one": "n = 1..3", "few": "n = 3..4"}`)
    expect run_command("pt.po pt_PT.po {filling}")
      == refusal("pt_PT.po: the rules for pt_PT put count 3 in both one and few")
    expect read_file("out/pt.json") is none
  })
}

// The line has to give the true number of exceptions, and two counts that show why.
fn check_excess(line: Str, entry: drawn.Entry, rows: [Row], limit: Int) {
  words = (line.cut_text("): category ").1 else "").words().list()
  category = drawn.categories.find_where(name => name == words[0]) else panic("no such category")
  needed = entry.fewest_exceptions(rows, category)
  expect needed > limit and words[3].to_int() == needed

  counts = line.split_text(" count ")[1..].filter_map(rest => rest.cut(' ').0.to_int())
  [odd, common] = counts else panic("two counts are needed")
  expect rows[odd].category == category and rows[common].category == category

  (odd_form, common_form) = (entry.written(rows[odd].form), entry.written(rows[common].form))
  expect odd_form != common_form
  expect line.ends_with(
    "(the limit is {limit}): count {odd} shows {json.quote(odd_form)}, "
      + "but count {common} shows {json.quote(common_form)}"
  )
}

test "a drawn catalog shows the same wording afterward, and only what must be is left out" (
  entries: Entries,
  rows: [Row; 9],
  limit: Small,
  number: Int?,  // If this is none, the number is the count, and the command is told to guess so.
) with scenarios {
  with_tool(() => {
    write_file("xx.po", drawn.catalog_for(entries, rows))
    write_file("xx.json", drawn.rules_for(rows))
    options = "--max-exceptions {limit}{if number is none { " --guess-count" } else { "" }}"
    result = run_command("xx.po --rules xx.json --out out --max-count 8 {options}")
    (approved, drafts) = (saved("out/xx.json"), saved("out/drafts/xx.json"))

    var written = 0, left_out = 0
    for index, entry in entries {
      listed = result.stdout.lines().first_where(line => line.contains("(context \"{index}\")"))
      if not entry.is_translated() {
        expect listed is none
      } else if entry.is_unfinished(rows) {
        left_out += 1
        expect listed is some(line) and line.contains(" is empty")
      } else if [0, 1, 2].any(category => entry.fewest_exceptions(rows, category) > limit) {
        left_out += 1
        check_excess(listed else panic("it isn't listed"), entry, rows, limit)
      } else {
        written += 1
        expect listed is none
        text = (if entry.is_fuzzy { drafts } else { approved }).get(entry.key(index))
          else panic("it isn't in its catalog")
        for count in 0..rows.size {
          expect icu_reader.show(text, entry.new_call(rows, count, number))
            == entry.shown_before(rows, count, number)
        }
      }
    }

    expect approved.size + drafts.size == written
    expect result.exit_code == if left_out == 0 { 0 } else { 1 }
  })
}

test "the guide's call shows the old wording of a drawn template, and of its outdated catalog" (
  pairs: Pairs,
  rows: [Row; 9],
  number: Int?,  // If this is none, the number is the count, and the command is told to guess so.
) with scenarios {
  with_tool(() => {
    write_file("xx.pot", drawn.template_for(pairs))
    write_file("xx.po", drawn.outdated_catalog_for(pairs, rows))
    write_file("xx.json", drawn.rules_for(rows))
    options = "--template xx.pot{if number is none { " --guess-count" } else { "" }}"
    result = run_command("xx.po --rules xx.json --out out --max-count 8 {options}")
    (approved, drafts) = (saved("out/xx.json"), saved("out/drafts/xx.json"))
    sources = saved("out/source/messages.json")
    guides = json.parse(read_file("out/source/guide.json") else "")
    expect guides.root().entries().map(member => "{member.name}") == sources.keys()

    var written = 0, left_out = 0
    for index, pair in pairs {
      guide = guides.at(pair.key(index))
      expect sources.has(pair.key(index)) == (pair.state is :current | :added)
      if sources.get(pair.key(index)) is some(text) {
        expect guide.at("count").has_value() == pair.source.is_plural
        expect number is none
          or guide.at("arguments").entries().count() == pair.placeholder_count(rows)
        for count in 0..rows.size {
          expect icu_reader.show(text, drawn.guided_call(guide, rows, count, number))
            == pair.source.shown_before(drawn.source_rows(rows), count, number)
        }
      }

      listed = result.stdout.lines()
        .first_where(line => line.starts_with("xx.po:") and line.contains("(context \"{index}\")"))
      if not pair.is_translated() {
        expect listed is none
      } else if pair.refusal(rows) is some(reason) {
        left_out += 1
        expect listed is some(line) and line.contains(reason)
      } else {
        written += 1
        text = (if pair.translation.is_fuzzy { drafts } else { approved }).get(pair.key(index))
          else panic("it isn't in its catalog")
        for count in 0..rows.size {
          expect icu_reader.show(text, drawn.guided_call(guide, rows, count, number))
            == pair.translation.shown_before(rows, count, number)
        }
      }
    }

    untranslated = pairs.count(pair => pair.state is not :removed and not pair.is_translated())
    expect result.stdout.ends_with(", {untranslated} untranslated, {left_out} left out\n")
    expect approved.size + drafts.size == written
    is_complete = left_out == 0 and not pairs.any(pair => pair.state is :unsupported)
    expect result.exit_code == if is_complete { 0 } else { 1 }
  })
}

// The variety's approved file is last.
fn files_of_drawn_run(out: Str) -> List<Text> {
  ["xx", "drafts/xx", "drafts/xx_YY", "xx_YY"].map(
    name => read_file("{out}/{name}.json") else panic("{name} wasn't written")
  )
}

test "a drawn variety only gains messages, which show their old wording, in either order" (
  entries: Entries,
  rows: [Row; 9],
  drawn_entries: Entries,
  own_rows: [Row; 9],
  limit: Small,
) with scenarios {
  with_tool(() => {
    // Entries that have one position and one format have one key.
    var own_entries = copy drawn_entries[..]
    for at in 0..min(own_entries.size, entries.size) { own_entries[at].format = entries[at].format }
    write_file("xx.po", drawn.catalog_for(entries, rows))
    write_file("yy.po", drawn.catalog_for(own_entries, own_rows).replace(": xx", ": xx_YY"))
    write_file(
      "xx.json",
      "\{\"xx\": {drawn.conditions_for(rows)}, \"xx-YY\": {drawn.conditions_for(own_rows)}}",
    )

    options = "--rules xx.json --max-count 8 --max-exceptions {limit}"
    unfilled = run_command("xx.po yy.po {options} --out unfilled")
    result = run_command("xx.po yy.po {options} --out out --fill-varieties")
    _ = run_command("yy.po xx.po {options} --out reversed --fill-varieties")
    expect files_of_drawn_run("reversed") == files_of_drawn_run("out")
    expect files_of_drawn_run("unfilled")[..3] == files_of_drawn_run("out")[..3]

    (own, approved) = (saved("unfilled/xx_YY.json"), saved("out/xx_YY.json"))
    expect own.all((key, text) => approved.get(key) == text)

    // gettext went by the language's formula, and the new system goes by the variety's conditions.
    mixed = List.filled_by(9, count => Row { ..own_rows[count], form: rows[count].form })
    var filled = 0, left_out = 0
    for index, entry in entries {
      listed = result.stdout.lines().first_where(
        line => line.contains("filling from") and line.contains("(context \"{index}\")")
      )
      has_own =
        own_entries.get(index) is some(rival) and rival.is_translated() and not rival.is_fuzzy
      if has_own or not saved("out/xx.json").has(entry.key(index)) {
        expect listed is none
      } else if [0, 1, 2].any(category => entry.fewest_exceptions(mixed, category) > limit) {
        left_out += 1
        check_excess(listed else panic("it isn't listed"), entry, mixed, limit)
      } else {
        filled += 1
        expect listed is none
        for count in 0..rows.size {
          expect icu_reader.show(approved[entry.key(index)], entry.new_call(mixed, count, 42))
            == entry.shown_before(rows, count, 42)
        }
      }
    }

    expect approved.size == own.size + filled
    expect result.stdout.lines().filter(line => not line.contains("filling from"))
      == (unfilled.stdout + "yy.po: {filled} filled from xx.po\n").lines()
    expect result.exit_code == if left_out == 0 { unfilled.exit_code } else { 1 }
  })
}

// gettext tries the first of these, and then the others in order.
const chain: List<Text> = ["xx_YY@z", "xx@z", "xx_YY", "xx"]

test "the first of a drawn chain's catalogs with an approved translation decides each gap" (
  catalogs: [Entries; 4],
  drawn_rows: [[Row; 9]; 4],
  is_in_run: [Bool; 4],
  limit: Small,
) with scenarios {
  with_tool(() => {
    // With one format, entries that have one position have one key.
    entries = catalogs.map(own => own.map(entry => drawn.Entry { ..entry, format: :c }))

    // A fallback whose categories are its forms leaves out less, so more is listed while filling.
    var rows = copy drawn_rows
    for at in 1..each(1, 4) {
      for edit row in rows[at] { row.category = row.form }
    }

    present = [0, 1, 2, 3].filter(at => at == 0 or is_in_run[at])
    for at in present {
      write_file(
        "{chain[at]}.po",
        drawn.catalog_for(entries[at], rows[at]).replace(": xx", ": {chain[at]}"),
      )
    }

    conditions = present.map(at => "\"{chain[at]}\": {drawn.conditions_for(rows[at])}")
    write_file("xx.json", "\{{conditions.join(", ")}}")
    files = present.map(at => "{chain[at]}.po")
    options = "--rules xx.json --max-count 8 --max-exceptions {limit}"
    unfilled = run_command("{files.join(" ")} {options} --out unfilled")
    result = run_command("{files.join(" ")} {options} --out out --fill-varieties")
    _ = run_command("{files.reversed().join(" ")} {options} --out reversed --fill-varieties")
    expect read_file("reversed/xx_YY@z.json") == read_file("out/xx_YY@z.json")

    (own, approved) = (saved("unfilled/xx_YY@z.json"), saved("out/xx_YY@z.json"))
    expect own.all((key, text) => approved.get(key) == text)

    report = result.stdout.lines().filter(line => line.starts_with("xx_YY@z.po: "))
    listed = report.filter(line => line.contains("filling from"))
    var totals = List<Text>(), all_filled = 0, left_out = 0
    for at in present[1..] {
      mixed = List.filled_by(9, count => Row { ..rows[0][count], form: rows[at][count].form })
      var filled = 0
      for index, entry in entries[at] {
        deciding = present.first_where(
          tried => entries[tried].get(index) is some(it) and it.is_translated() and not it.is_fuzzy
        )
        if deciding != at or not saved("unfilled/{chain[at]}.json").has(entry.key(index)) {
          continue
        }

        if [0, 1, 2].any(category => entry.fewest_exceptions(mixed, category) > limit) {
          line = listed.get(left_out) else panic("it isn't listed")
          expect line.contains("from {chain[at]}.po:") and line.contains("(context \"{index}\")")
          check_excess(line, entry, mixed, limit)
          left_out += 1
          continue
        }

        filled += 1
        text = approved.get(entry.key(index)) else panic("it isn't filled")
        for count in 0..9 {
          expect icu_reader.show(text, entry.new_call(mixed, count, 42))
            == entry.shown_before(rows[at], count, 42)
        }
      }

      totals.push("xx_YY@z.po: {filled} filled from {chain[at]}.po")
      all_filled += filled
    }

    expect approved.size == own.size + all_filled and listed.size == left_out
    usual_report = unfilled.stdout.lines().filter(line => line.starts_with("xx_YY@z.po: "))
    expect report.join("\n")
      == (usual_report[..usual_report.size - 1] + listed + usual_report.last_items(1)).join("\n")
        + totals.map(line => "\n{line}").join("")
    expect result.exit_code
      == if result.stdout.contains("filling from") { 1 } else { unfilled.exit_code }
  })
}
