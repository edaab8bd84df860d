// These tests run the real main on a simulated machine.
import server/scenarios { CommandResult, check_all_or_nothing, read_file, run_command, write_file }
import ./fixtures { rules_file }

const french = """
  msgid "" msgstr "Language: fr\\nPlural-Forms: nplurals=2; plural=n != 1;\\n"
  msgid "%d file" msgid_plural "%d files" msgstr[0] "%d fichier" msgstr[1] "%d fichiers"
  #, fuzzy
  msgid "Today" msgstr "Aujourd'hui"
  """

const french_message = `{count, plural, =0 {# fichiers} one {# fichier} other {# fichiers}}`
const japanese = `msgid "" msgstr "Language: ja" msgid "{who}" msgstr "{who}さん"`
const usual = "--rules rules.json --out out --max-count 100"

fn with_tool(scene: fn()) {
  files = [("rules.json", rules_file), ("fr.po", french), ("ja.po", japanese)]
  scenarios.run(main, autostart: false, files: files.map(x => (x.0, x.1.bytes)), scene)
}

fn only(key: Str, text: Str) -> Text { "\{\n  \"{key}\": \"{text}\"\n}\n" }

fn refusal(reason: Str) -> CommandResult {
  CommandResult { exit_code: 2, stderr: "replural: {reason}\n" }
}

test "approved messages and drafts go to separate files" with scenarios {
  with_tool(() => {
    expect run_command("fr.po {usual}") == CommandResult {
      stdout: "fr.po: for counts 0 to 100, one is form 0 or 1, other is form 1\n"
        + "fr.po: 1 approved, 1 draft, 0 untranslated, 0 left out\n",
    }

    expect read_file("out/fr.json") == only("%d file", french_message)
    expect read_file("out/drafts/fr.json") == only("Today", "Aujourd''hui")
  })
}

test "a message that has become a draft doesn't stay approved" with scenarios {
  with_tool(() => {
    expect run_command("fr.po {usual}").exit_code == 0
    write_file("fr.po", french.replace("#, fuzzy", "").replace(`msgid "%d`, "#, fuzzy\nmsgid \"%d"))
    expect run_command("fr.po {usual}").exit_code == 0
    expect read_file("out/fr.json") == only("Today", "Aujourd''hui")
    expect read_file("out/drafts/fr.json") == only("%d file", french_message)
  })
}

test "a message that's left out gives exit code 1, and the rest is written" with scenarios {
  with_tool(() => {
    result = run_command("fr.po {usual} --max-exceptions 0")
    expect result.exit_code == 1
    expect result.stdout.lines()[1]
      == `fr.po:2: left out "%d file": category one would need 1 exception `
        + `(the limit is 0): count 0 shows "%d fichiers", but count 1 shows "%d fichier"`
    expect read_file("out/fr.json") == "\{}\n"
    expect read_file("out/drafts/fr.json") == only("Today", "Aujourd''hui")
  })
}

test "the options reach every catalog" with scenarios {
  with_tool(() => {
    expect run_command("fr.po ja.po {usual}").exit_code == 1
    expect run_command("fr.po ja.po {usual} --unflagged brace").exit_code == 0
    expect read_file("out/ja.json") == only(`{who}`, `{who}さん`)

    expect run_command("fr.po {usual} --language en --separate-count").exit_code == 0
    number = `{arg1, number, ::group-off}`
    expect read_file("out/en.json")
      == only("%d file", "\{count, plural, one \{{number} fichier} other \{{number} fichiers}}")
  })
}

test "a mistake in any input changes no output" with scenarios {
  with_tool(() => {
    write_file("bad.po", "\nmsgid")
    expect run_command("fr.po bad.po {usual}")
      == refusal("bad.po: line 2: expected a quoted string")
    expect run_command("fr.po x.po {usual}") == refusal(`"x.po": no such file or folder`)
    expect run_command("fr.po ./fr.po {usual}")
      == refusal("fr.po and ./fr.po are both for fr; give each its own --out")
    expect run_command("fr.po --rules fr.po --out out").exit_code == 2
    expect run_command("fr.po {usual} --max-exceptions -1").exit_code == 2
    expect run_command(usual).exit_code == 2
    expect read_file("out/fr.json") is none
  })
}

test "an input is never overwritten" with scenarios {
  with_tool(() => {
    write_file("fr.json", rules_file)
    expect run_command("fr.po --rules fr.json --out . --max-count 9")
      == refusal("the output would overwrite fr.json")
    expect read_file("fr.json") == rules_file
  })
}

test "an output that can't be written gives exit code 3" with scenarios {
  with_tool(() => {
    write_file("out", "")
    expect run_command("fr.po {usual}").exit_code == 3
  })
}

test "whatever fails, the approved catalog is the old one or the new one" with scenarios {
  with_tool(() => {
    expect run_command("ja.po {usual} --language fr").exit_code == 1
    check_all_or_nothing("fr.po {usual}", ignored_files: ["out/drafts/fr.json"])
  })
}
