// Tests how the command converts placeholders, and which ones it lists.
import server/scenarios { CommandResult, read_file, run_command, write_file }
import ./command { arg1, saved, templated, usual, with_tool, write_catalog, write_template }
import ./fixtures { russian_header }

const unclear =
  "it has no format flag, and its placeholders are unclear; add a flag or use --unflagged"

const as_character = "shows a number as a character, which has no equivalent"

test "a number that isn't the count keeps its own value" with scenarios {
  with_tool(() => {
    write_file(
      "en.po",
      `msgid "Line %d has an error" msgid_plural "Line %d has errors" msgstr[0] "%d" msgstr[1] "b"`
        + `msgid "%(count)s of %(all)d" msgid_plural "b" msgstr[0] "%(count)s" msgstr[1] "b"`,
    )

    expect run_command("en.po {usual} --language en").exit_code == 0
    expect saved("out/en.json").values() == [
      `{count, plural, one {{arg1, number, ::group-off}} other {b}}`,
      `{count_, plural, one {{count}} other {b}}`,
    ]
  })
}

test "with no format flag, a word after % isn't taken for a placeholder" with scenarios {
  with_tool(() => {
    write_catalog(
      "de",
      """
        msgid "Welcome, %user" msgstr "Willkommen, %user"
        msgid "%ds left" msgstr "noch %d s"
        msgid "Hi, %s!" msgstr "Hallo, %s!"
        msgid "%d seconds" msgstr "%ds"
        msgid "%d%% done" msgstr "%d%% fertig"
        #, c-format
        msgid "%dkB free" msgstr "%dkB frei"
        """,
    )

    expect run_command("de.po {usual}") == CommandResult {
      exit_code: 1,
      stdout: """
        de.po:7: left out "Welcome, %user": {unclear}
        de.po:8: left out "%ds left": {unclear}
        de.po: 4 approved, 0 drafts, 0 untranslated, 2 left out

        """,
    }

    expect run_command("de.po {usual} --unflagged plain").exit_code == 0
    expect saved("out/de.json")["Welcome, %user"] == "Willkommen, %user"
  })
}

test "a translation that shows a number as a character is listed" with scenarios {
  with_tool(() => {
    write_catalog(
      "de",
      """
        #, python-format
        msgid "Key %(k)c (code %(k)d)" msgstr "Taste %(k)c (Code %(k)d)"
        #, c-format
        msgid "Press %1$c (%1$d)" msgstr "Drücke %1$c"
        #, c-format
        msgid "Byte %1$c is %1$d" msgstr "Das Byte ist %1$d"
        #, c-format
        msgid "Option %c takes %d" msgstr "Option %c nimmt %d"
        """,
    )

    expect run_command("de.po {usual}") == CommandResult {
      exit_code: 1,
      stdout: """
        de.po:8: left out "Key %(k)c (code %(k)d)": k in "Taste %(k)c (Code %(k)d)" {as_character}
        de.po:10: left out "Press %1$c (%1$d)": arg1 in "Drücke %1$c" {as_character}
        de.po: 2 approved, 0 drafts, 0 untranslated, 2 left out

        """,
    }

    expect saved("out/de.json").values()
      == ["Das Byte ist {arg1}", `Option {arg1} nimmt {arg2, number, ::group-off}`]
  })
}

test "a value shown by %c and %s is converted, unlike a decimal as text or an unfinished plural"
    with scenarios {
  with_tool(() => {
    write_catalog(
      "ru",
      """
        msgid "day" msgid_plural "days" msgstr[0] "день" msgstr[1] "дня"
        msgid "hour" msgid_plural "hours" msgstr[0] "час" msgstr[1] "" msgstr[2] "часов"
        #, python-format
        msgid "%(x)s (%(x).1f)" msgstr "%(x)s"
        #, python-format
        msgid "Key %(k)c (%(k)s)" msgstr "Клавиша %(k)c (%(k)s)"
        """,
      russian_header,
    )

    expect run_command("ru.po {usual}") == CommandResult {
      exit_code: 1,
      stdout: """
        ru.po: for counts 0 to 100, one is form 0, few is form 1, many is form 2
        ru.po:7: left out "day": count 0 uses form 2, which is missing
        ru.po:8: left out "hour": count 2 uses form 1, which is empty
        ru.po:10: left out "%(x)s (%(x).1f)": x in "%(x)s" shows a decimal as text, which has no equivalent
        ru.po: 1 approved, 0 drafts, 0 untranslated, 3 left out

        """,
    }

    expect saved("out/ru.json").values() == [`Клавиша {k} ({k})`]
  })
}

test "a guessed count may be grouped, but can't be shown as a character" with scenarios {
  with_tool(() => {
    write_catalog(
      "de",
      """
        #, python-brace-format
        msgid "One file" msgid_plural "\{n:,} files" msgstr[0] "\{n:,} Datei" msgstr[1] "\{n:,} Dateien"
        #, python-format
        msgid "One key" msgid_plural "%(count)c keys" msgstr[0] "Eine Taste" msgstr[1] "%(count)c Tasten"
        """,
    )

    expect run_command("de.po {usual} --guess-count") == CommandResult {
      exit_code: 1,
      stdout: """
        de.po: for counts 0 to 100, one is form 0, other is form 1
        de.po:10: left out "One key": count in "%(count)c Tasten" {as_character}
        de.po: 1 approved, 0 drafts, 0 untranslated, 1 left out

        """,
    }

    expect saved("out/de.json").values() == [`{n, plural, one {# Datei} other {# Dateien}}`]
  })
}

test "source text with a word after %, or a number as a character, is listed" with scenarios {
  with_tool(() => {
    write_template("""
      msgid "One item" msgid_plural "%count items" msgstr[0] "" msgstr[1] ""
      #, c-format
      msgid "Key %1$c (code %1$d)" msgstr ""
      msgid "Open" msgstr ""
      """)
    write_catalog(
      "de",
      """
        msgid "One item" msgid_plural "%count items" msgstr[0] "Ein Artikel" msgstr[1] "%count Artikel"
        #, c-format
        msgid "Key %1$c (code %1$d)" msgstr "Code %1$d"
        msgid "Open" msgstr "Öffnen"
        """,
    )

    expect run_command("de.po {templated}") == CommandResult {
      exit_code: 1,
      stdout: """
        app.pot:8: left out "One item": {unclear}
        app.pot:10: left out "Key %1$c (code %1$d)": arg1 in "Key %1$c (code %1$d)" {as_character}
        app.pot: 1 source message, 2 left out
        de.po: for counts 0 to 100, one is form 0, other is form 1
        de.po:7: left out "One item": its source text was left out
        de.po:9: left out "Key %1$c (code %1$d)": its source text was left out
        de.po: 1 approved, 0 drafts, 0 untranslated, 2 left out

        """,
    }
  })
}

test "a plain placeholder keeps its decimals beside a grouped one" with scenarios {
  with_tool(() => {
    rate = "#, python-brace-format\n" + `msgid "Rate {x} ({x:,})"`
    write_template(rate + ` msgstr ""`)
    write_catalog("de", rate + ` msgstr "Kurs {x} ({x:,})"`)

    expect run_command("de.po {templated}") == CommandResult {
      stdout: "app.pot: 1 source message, 0 left out\n"
        + "de.po: 1 approved, 0 drafts, 0 untranslated, 0 left out\n",
    }

    numbers = `{x, number, ::precision-unlimited group-off} ({x, number, ::precision-unlimited})`
    expect saved("out/de.json").values() == ["Kurs {numbers}"]
    expect saved("out/source/messages.json").values() == ["Rate {numbers}"]
    expect read_file("out/source/guide.json") is some(guide) and guide.contains(`"x": "number"`)
  })
}
