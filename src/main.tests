// Tests the command as a whole: its files, options and exit codes. The main_*.tests files each try
// one of its jobs.
import server/scenarios { CommandResult, check_all_or_nothing, read_file, run_command, write_file }
import ./command { arg1, french, japanese, only, refusal, saved, usual, with_tool, write_catalog }
import ./fixtures { rules_file }

const french_message: Text =
  "\{count, plural, =0 \{{arg1} fichiers} one \{{arg1} fichier} other \{{arg1} fichiers}}"

test "approved messages and drafts go to separate files" with scenarios {
  with_tool(() => {
    expect run_command("fr.po {usual}") == CommandResult {
      stdout: "fr.po: for counts 0 to 100, one is form 0 or 1, other is form 1\n"
        + "fr.po: 1 approved, 1 draft, 0 untranslated, 0 left out\n",
    }

    expect read_file("out/fr.json") == only("%d file", french_message)
    expect read_file("out/drafts/fr.json") == only("Today", "Aujourd''hui")
  })
}

test "a message that has become a draft doesn't stay approved" with scenarios {
  with_tool(() => {
    expect run_command("fr.po {usual}").exit_code == 0
    write_file("fr.po", french.replace("#, fuzzy", "").replace(`msgid "%d`, "#, fuzzy\nmsgid \"%d"))
    expect run_command("fr.po {usual}").exit_code == 0
    expect read_file("out/fr.json") == only("Today", "Aujourd''hui")
    expect read_file("out/drafts/fr.json") == only("%d file", french_message)
  })
}

test "a message that's left out gives exit code 1, and the rest is written" with scenarios {
  with_tool(() => {
    result = run_command("fr.po {usual} --max-exceptions 0")
    expect result.exit_code == 1
    expect result.stdout.lines()[1]
      == `fr.po:2: left out "%d file": category one would need 1 exception `
        + `(the limit is 0): count 0 shows "%d fichiers", but count 1 shows "%d fichier"`
    expect read_file("out/fr.json") == "\{}\n"
    expect read_file("out/drafts/fr.json") == only("Today", "Aujourd''hui")
  })
}

test "a category gets as many exceptions as the limit allows, and none for alike forms"
    with scenarios {
  with_tool(() => {
    write_file("rules.json", `{"is": {"one": "n = 1"}}`)
    write_catalog(
      "is",
      """
        msgid "day" msgid_plural "days" msgstr[0] "dagur" msgstr[1] "dagar"
        msgid "year" msgid_plural "years" msgstr[0] "ár" msgstr[1] "ár"
        """,
      "nplurals=2; plural=n%10!=1 || n%100==11;",
    )

    expect run_command("is.po --rules rules.json --out out --max-count 130") == CommandResult {
      stdout: "is.po: for counts 0 to 130, one is form 0, other is form 0 or 1\n"
        + "is.po: 2 approved, 0 drafts, 0 untranslated, 0 left out\n",
    }

    exceptions = [21, 31, 41, 51, 61, 71, 81, 91, 101, 121].map(count => "={count} \{dagur} ")
    expect saved("out/is.json")["day"]
      == "\{count, plural, {exceptions.join("")}one \{dagur} other \{dagar}}"

    expect run_command("is.po --rules rules.json --out out --max-count 131") == CommandResult {
      exit_code: 1,
      stdout: """
        is.po: for counts 0 to 131, one is form 0, other is form 0 or 1
        is.po:7: left out "day": category other would need 11 exceptions (the limit is 10): count 21 shows "dagur", but count 0 shows "dagar"
        is.po: 1 approved, 0 drafts, 0 untranslated, 1 left out

        """,
    }

    expect saved("out/is.json").keys() == ["year"]
  })
}

test "the options reach every catalog" with scenarios {
  with_tool(() => {
    expect run_command("fr.po ja.po {usual}").exit_code == 1
    expect run_command("fr.po ja.po {usual} --unflagged brace").exit_code == 0
    expect read_file("out/ja.json") == only(`{who}`, `{who}さん`)

    expect run_command("fr.po {usual} --language en --guess-count").exit_code == 0
    expect read_file("out/en.json")
      == only("%d file", `{count, plural, one {# fichier} other {# fichiers}}`)
  })
}

test "a catalog whose path doesn't name its header's language says where it goes" with scenarios {
  with_tool(() => {
    catalogs = [
      ("po/sr@latin.po", "sr"),
      ("locale/de/LC_MESSAGES/app.po", "de"),
      ("locale/ta/LC_MESSAGES/app.po", "en_ZA"),
      ("po/ca.po", "ca"),
    ]
    for (path, code) in catalogs {
      write_file(path, "msgid \"\" msgstr \"Language: {code}\" msgid \"a\" msgstr \"{path}\"")
    }

    expect run_command("{catalogs.map(catalog => catalog.0).join(" ")} {usual}") == CommandResult {
      stdout: """
        po/sr@latin.po: its Language header says sr, so it goes to sr.json
        po/sr@latin.po: 1 approved, 0 drafts, 0 untranslated, 0 left out
        locale/de/LC_MESSAGES/app.po: 1 approved, 0 drafts, 0 untranslated, 0 left out
        locale/ta/LC_MESSAGES/app.po: its Language header says en_ZA, so it goes to en_ZA.json
        locale/ta/LC_MESSAGES/app.po: 1 approved, 0 drafts, 0 untranslated, 0 left out
        po/ca.po: 1 approved, 0 drafts, 0 untranslated, 0 left out

        """,
    }

    expect read_file("out/sr.json") == only("a", "po/sr@latin.po")
    expect run_command("po/sr@latin.po {usual} --language de") == CommandResult {
      stdout: "po/sr@latin.po: 1 approved, 0 drafts, 0 untranslated, 0 left out\n",
    }
  })
}

test "a mistake in any input changes no output" with scenarios {
  with_tool(() => {
    write_file("bad.po", "\nmsgid")
    expect run_command("fr.po bad.po {usual}")
      == refusal("bad.po: line 2: expected a quoted string")
    expect run_command("fr.po x.po {usual}") == refusal(`"x.po": no such file or folder`)
    expect run_command("fr.po ./fr.po {usual}")
      == refusal("fr.po and ./fr.po are both for fr; give each its own --out")
    expect run_command("fr.po --rules fr.po --out out").exit_code == 2
    expect run_command("fr.po {usual} --max-exceptions -1").exit_code == 2
    expect run_command(usual).exit_code == 2
    expect read_file("out/fr.json") is none
  })
}

test "two catalogs for one language are refused, though their messages differ" with scenarios {
  with_tool(() => {
    write_file("de/app.po", `msgid "" msgstr "Language: de" msgid "Open" msgstr "Öffnen"`)
    write_file("de/site.po", `msgid "" msgstr "Language: de" msgid "Close" msgstr "Schließen"`)
    expect run_command("de/app.po de/site.po {usual}")
      == refusal("de/app.po and de/site.po are both for de; give each its own --out")
    expect read_file(each("out/de.json", "out/drafts/de.json")) is none
  })
}

test "an input is never overwritten" with scenarios {
  with_tool(() => {
    write_file("fr.json", rules_file)
    expect run_command("fr.po --rules fr.json --out . --max-count 9")
      == refusal("the output would overwrite fr.json")
    expect read_file("fr.json") == rules_file

    write_file("out/drafts/ja.json", japanese)
    expect run_command("fr.po out/drafts/ja.json {usual}")
      == refusal("the output would overwrite out/drafts/ja.json")
    expect read_file("out/drafts/ja.json") == japanese and read_file("out/fr.json") is none
  })
}

test "an output that can't be written gives exit code 3" with scenarios {
  with_tool(() => {
    write_file("out", "")
    expect run_command("fr.po {usual}").exit_code == 3
  })
}

test "whatever fails, the approved catalog is the old one or the new one" with scenarios {
  with_tool(() => {
    expect run_command("ja.po {usual} --language fr").exit_code == 1
    check_all_or_nothing("fr.po {usual}", ignored_files: ["out/drafts/fr.json"])
  })
}
