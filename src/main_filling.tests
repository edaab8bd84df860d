// Tests the command with --fill-varieties.
import server/scenarios { CommandResult, read_file, run_command, write_file }
import ./command {
  arg1, filling, only, refusal, saved, usual, with_tool, write_catalog, write_template,
}

fn write_portuguese(variety_rules: Str) {
  write_file("rules.json", `{"pt": {"one": "i = 0..1"}, "pt-PT": ` + variety_rules + "}")
  write_catalog("pt_PT", "")
  write_catalog(
    "pt",
    `msgid "day" msgid_plural "days" msgstr[0] "dia" msgstr[1] "dias" msgid "Open" msgstr "Abrir"`,
    "nplurals=2; plural=n > 1;",
  )
}

test "a variety gets the messages that it lacks from its language, if that's asked for"
    with scenarios {
  with_tool(() => {
    write_catalog(
      "de",
      """
        msgid "January" msgstr "Januar"
        msgid "Open" msgstr "Öffnen"
        #, c-format
        msgid "%d file" msgid_plural "%d files" msgstr[0] "%d Datei" msgstr[1] "%d Dateien"
        """,
    )
    write_catalog(
      "de_AT",
      """
        msgid "January" msgstr "Jänner"
        msgid "Open" msgstr ""
        #, c-format
        msgid "%d bag" msgid_plural "%d bags" msgstr[0] "%d Sackerl" msgstr[1] "%d Sackerln"
        """,
    )

    report = """
      de.po: for counts 0 to 100, one is form 0, other is form 1
      de.po: 3 approved, 0 drafts, 0 untranslated, 0 left out
      de_AT.po: for counts 0 to 100, one is form 0, other is form 1
      de_AT.po: 2 approved, 0 drafts, 1 untranslated, 0 left out

      """
    expect run_command("de.po de_AT.po {usual}") == CommandResult { stdout: report }
    expect saved("out/de_AT.json").keys() == ["January", "%d bag"]

    expect run_command("de.po de_AT.po {filling}")
      == CommandResult { stdout: report + "de_AT.po: 2 filled from de.po\n" }
    austrian = saved("out/de_AT.json")
    expect austrian.keys() == ["January", "%d bag", "Open", "%d file"]
    expect austrian["January"] == "Jänner" and austrian["Open"] == "Öffnen"
    expect austrian["%d file"] == saved("out/de.json")["%d file"]
  })
}

test "a variety's draft is filled and stays a draft, and its language's fills nothing"
    with scenarios {
  with_tool(() => {
    write_catalog(
      "de",
      """
        msgid "Open" msgstr "Öffnen"
        #, fuzzy
        msgid "Save" msgstr "Speichern"
        msgid "Quit" msgstr ""
        """,
    )
    write_catalog("de_AT", "#, fuzzy\n" + `msgid "Open" msgstr "Aufmachen"`)

    expect run_command("de_AT.po de.po {filling}") == CommandResult {
      stdout: """
        de_AT.po: 0 approved, 1 draft, 0 untranslated, 0 left out
        de_AT.po: 1 filled from de.po
        de.po: 1 approved, 1 draft, 1 untranslated, 0 left out

        """,
    }

    expect read_file("out/de_AT.json") == only("Open", "Öffnen")
    expect read_file("out/drafts/de_AT.json") == only("Open", "Aufmachen")
  })
}

test "a left-out draft is filled, and a left-out approved translation isn't" with scenarios {
  with_tool(() => {
    write_catalog(
      "de",
      """
        msgid "Row %d" msgstr "Zeile %d"
        msgid "Page %d" msgstr "Seite %d"
        #, c-format
        msgid "Code %d" msgstr "Code %x"
        """,
    )
    write_catalog(
      "de_AT",
      """
        #, c-format
        msgid "Row %d" msgstr "Reihe %5d"
        #, c-format, fuzzy
        msgid "Page %d" msgstr "Blatt %5d"
        """,
    )

    expect run_command("de.po de_AT.po {filling}") == CommandResult {
      exit_code: 1,
      stdout: """
        de.po:10: left out "Code %d": the placeholder "%x" has no equivalent
        de.po: 2 approved, 0 drafts, 0 untranslated, 1 left out
        de_AT.po:8: left out "Row %d": the placeholder "%5d" has no equivalent
        de_AT.po:10: left out draft "Page %d": the placeholder "%5d" has no equivalent
        de_AT.po: 0 approved, 0 drafts, 0 untranslated, 2 left out
        de_AT.po: 1 filled from de.po

        """,
    }

    expect read_file("out/de_AT.json") == only("Page %d", "Seite {arg1}")
  })
}

test "with a template, a variety only gets messages that are in it" with scenarios {
  with_tool(() => {
    write_template(`msgid "January" msgstr "" msgid "Open" msgstr "" msgid "Quit" msgstr ""`)
    write_catalog(
      "de",
      `msgid "January" msgstr "Januar" msgid "Open" msgstr "Öffnen" msgid "Print" msgstr "Drucken"`,
    )
    write_catalog("de_AT", `msgid "January" msgstr "Jänner"`)

    expect run_command("de.po de_AT.po {filling} --template app.pot") == CommandResult {
      exit_code: 1,
      stdout: """
        app.pot: 3 source messages, 0 left out
        de.po:7: left out "Print": it isn't in the template
        de.po: 2 approved, 0 drafts, 1 untranslated, 1 left out
        de_AT.po: 1 approved, 0 drafts, 2 untranslated, 0 left out
        de_AT.po: 1 filled from de.po

        """,
    }

    expect saved("out/de_AT.json").values() == ["Jänner", "Öffnen"]
  })
}

test "catalogs are matched by their codes, and named as they were given" with scenarios {
  with_tool(() => {
    for (name, code, entries) in [
      (
        "catalan",
        "ca",
        `msgid "Quit" msgstr "Surt" msgctxt "game" msgid "Quit" msgstr "Surt del joc"`,
      ),
      ("valencian", "ca@valencia", `msgid "Quit" msgstr "Ix"`),
      ("german", "de", `msgid "Close" msgstr "Schließen"`),
      ("swiss", "de-CH", `msgid "Close" msgstr "Schliessen"`),
    ] {
      write_file("po/{name}.po", "msgid \"\" msgstr \"Language: {code}\" {entries}")
    }

    expect run_command("po/valencian.po po/catalan.po po/swiss.po po/german.po {filling}")
      == CommandResult {
        stdout: """
          po/valencian.po: its Language header says ca@valencia, so it goes to ca@valencia.json
          po/valencian.po: 1 approved, 0 drafts, 0 untranslated, 0 left out
          po/valencian.po: 1 filled from po/catalan.po
          po/catalan.po: its Language header says ca, so it goes to ca.json
          po/catalan.po: 2 approved, 0 drafts, 0 untranslated, 0 left out
          po/swiss.po: its Language header says de-CH, so it goes to de-CH.json
          po/swiss.po: 1 approved, 0 drafts, 0 untranslated, 0 left out
          po/swiss.po: 0 filled from po/german.po
          po/german.po: its Language header says de, so it goes to de.json
          po/german.po: 1 approved, 0 drafts, 0 untranslated, 0 left out

          """,
      }

    expect saved("out/ca@valencia.json").values() == ["Ix", "Surt del joc"]
  })
}

test "varieties with no @ don't fill each other, and nor does an earlier run's file"
    with scenarios {
  with_tool(() => {
    write_catalog("de_AT", `msgid "January" msgstr "Jänner"`)
    write_catalog("de_CH", `msgid "Close" msgstr "Schliessen"`)
    write_catalog("ca", `msgid "Open" msgstr "Obre"`)
    write_file("out/de.json", only("Open", "Öffnen"))

    expect run_command("de_AT.po de_CH.po ca.po {filling}") == CommandResult {
      stdout: """
        de_AT.po: 1 approved, 0 drafts, 0 untranslated, 0 left out
        de_CH.po: 1 approved, 0 drafts, 0 untranslated, 0 left out
        ca.po: 1 approved, 0 drafts, 0 untranslated, 0 left out

        """,
    }

    expect read_file("out/de_AT.json") == only("January", "Jänner")
  })
}

test "a variety with an @ ending is filled in gettext's order" with scenarios {
  with_tool(() => {
    write_catalog("sr_RS@latin", `msgid "Save" msgstr "Sačuvaj"`)
    write_catalog("sr@latin", `msgid "Open" msgstr "Otvori"`)
    write_catalog("sr_RS", `msgid "Open" msgstr "Отвори (РС)" msgid "Quit" msgstr "Изађи (РС)"`)
    write_catalog(
      "sr",
      """
        msgid "Open" msgstr "Отвори" msgid "Quit" msgstr "Изађи"
        msgid "Help" msgstr "Помоћ" msgid "Save" msgstr "Сачувај"
        """,
    )

    expect run_command("sr_RS@latin.po sr.po sr_RS.po sr@latin.po {filling}") == CommandResult {
      stdout: """
        sr_RS@latin.po: 1 approved, 0 drafts, 0 untranslated, 0 left out
        sr_RS@latin.po: 1 filled from sr@latin.po
        sr_RS@latin.po: 1 filled from sr_RS.po
        sr_RS@latin.po: 1 filled from sr.po
        sr.po: 4 approved, 0 drafts, 0 untranslated, 0 left out
        sr_RS.po: 2 approved, 0 drafts, 0 untranslated, 0 left out
        sr_RS.po: 2 filled from sr.po
        sr@latin.po: 1 approved, 0 drafts, 0 untranslated, 0 left out
        sr@latin.po: 3 filled from sr.po

        """,
    }

    expect saved("out/sr_RS@latin.json").values() == ["Sačuvaj", "Otvori", "Изађи (РС)", "Помоћ"]
  })
}

test "a left-out translation keeps later catalogs from filling a gap, and a draft doesn't"
    with scenarios {
  with_tool(() => {
    write_catalog("sr", `msgid "Row %d" msgstr "Ред %d" msgid "Open" msgstr "Отвори"`)
    write_catalog(
      "sr@latin",
      """
        #, c-format
        msgid "Row %d" msgstr "Red %5d"
        #, fuzzy
        msgid "Open" msgstr "Otvori"
        """,
    )
    write_catalog("sr_RS@latin", `msgid "Save" msgstr "Sačuvaj"`)
    write_catalog("ca_ES@valencia", `msgid "Quit" msgstr ""`)
    write_catalog("ca@valencia", `msgid "Quit" msgstr "Ix"`)

    catalogs = "sr.po sr@latin.po sr_RS@latin.po ca_ES@valencia.po ca@valencia.po"
    expect run_command("{catalogs} {filling}") == CommandResult {
      exit_code: 1,
      stdout: """
        sr.po: 2 approved, 0 drafts, 0 untranslated, 0 left out
        sr@latin.po:8: left out "Row %d": the placeholder "%5d" has no equivalent
        sr@latin.po: 0 approved, 1 draft, 0 untranslated, 1 left out
        sr@latin.po: 1 filled from sr.po
        sr_RS@latin.po: 1 approved, 0 drafts, 0 untranslated, 0 left out
        sr_RS@latin.po: 0 filled from sr@latin.po
        sr_RS@latin.po: 1 filled from sr.po
        ca_ES@valencia.po: 0 approved, 0 drafts, 1 untranslated, 0 left out
        ca_ES@valencia.po: 1 filled from ca@valencia.po
        ca@valencia.po: 1 approved, 0 drafts, 0 untranslated, 0 left out

        """,
    }

    expect saved("out/sr_RS@latin.json").values() == ["Sačuvaj", "Отвори"]
    expect read_file("out/ca_ES@valencia.json") == only("Quit", "Ix")
  })
}

test "a message that can't be filled faithfully is listed, and gives exit code 1" with scenarios {
  with_tool(() => {
    write_portuguese(`{"one": "i = 1 and v = 0"}`)
    expect run_command("pt.po pt_PT.po {filling}").exit_code == 0
    expect saved("out/pt_PT.json")["day"] == `{count, plural, =0 {dia} one {dia} other {dias}}`

    expect run_command("pt.po pt_PT.po {filling} --max-exceptions 0") == CommandResult {
      exit_code: 1,
      stdout: """
        pt.po: for counts 0 to 100, one is form 0, other is form 1
        pt.po: 2 approved, 0 drafts, 0 untranslated, 0 left out
        pt_PT.po: filling from pt.po:7: left out "day": category other would need 1 exception (the limit is 0): count 0 shows "dia", but count 2 shows "dias"
        pt_PT.po: 0 approved, 0 drafts, 0 untranslated, 0 left out
        pt_PT.po: 1 filled from pt.po

        """,
    }

    expect read_file("out/pt_PT.json") == only("Open", "Abrir")
  })
}

test "a message that's listed while filling isn't filled by a later catalog" with scenarios {
  with_tool(() => {
    write_file("rules.json", `{"pt": {"one": "i = 0..1"}, "pt-PT": {"one": "i = 1 and v = 0"}}`)
    (day, hour) = (`msgid "day" msgid_plural "days"`, `msgid "hour" msgid_plural "hours"`)
    formula = "nplurals=2; plural=n > 1;"
    write_catalog("pt_PT@old", "")
    write_catalog("pt@old", day + ` msgstr[0] "dya" msgstr[1] "dyas"`, formula)
    write_catalog("pt_PT", day + ` msgstr[0] "dia" msgstr[1] "dias"`)
    write_catalog("pt", hour + ` msgstr[0] "hora" msgstr[1] "horas"`, formula)

    result = run_command("pt.po pt_PT.po pt@old.po pt_PT@old.po {filling} --max-exceptions 0")
    excess = "category other would need 1 exception (the limit is 0)"
    expect result.exit_code == 1 and result.stdout.ends_with("""
      pt@old.po: 1 filled from pt.po
      pt_PT@old.po: filling from pt@old.po:7: left out "day": {excess}: count 0 shows "dya", but count 2 shows "dyas"
      pt_PT@old.po: filling from pt.po:7: left out "hour": {excess}: count 0 shows "hora", but count 2 shows "horas"
      pt_PT@old.po: 0 approved, 0 drafts, 0 untranslated, 0 left out
      pt_PT@old.po: 0 filled from pt@old.po
      pt_PT@old.po: 0 filled from pt_PT.po
      pt_PT@old.po: 0 filled from pt.po

      """)
    expect read_file("out/pt_PT@old.json") == "\{}\n"
  })
}

test "a mistake in the conditions that filling needs changes no output" with scenarios {
  with_tool(() => {
    write_portuguese(`{"one": "n = 1..3", "few": "n = 3..4"}`)
    expect run_command("pt.po pt_PT.po {filling}")
      == refusal("pt_PT.po: the rules for pt_PT put count 3 in both one and few")
    expect read_file("out/pt.json") is none
  })
}

test "a variety doesn't take the conditions of its language with the same @ ending" with scenarios {
  with_tool(() => {
    write_file("rules.json", `{"sr@latin": {"one": "i = 1 and v = 0"}}`)
    write_catalog("sr@latin", `msgid "day" msgid_plural "days" msgstr[0] "dan" msgstr[1] "dana"`)
    write_catalog("sr_RS@latin", "")
    expect run_command("sr@latin.po sr_RS@latin.po {filling}")
      == refusal("sr_RS@latin.po: the rules file has nothing for sr_RS@latin")
    expect read_file(each("out/sr@latin.json", "out/sr_RS@latin.json")) is none
  })
}
