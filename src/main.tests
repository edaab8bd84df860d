// These tests run the real main on a simulated machine.
import json
import server/scenarios { CommandResult, check_all_or_nothing, read_file, run_command, write_file }
import ./drawn { Entries, Row, Small }
import ./fixtures { rules_file }
import ./icu_reader

const french = """
  msgid "" msgstr "Language: fr\\nPlural-Forms: nplurals=2; plural=n != 1;\\n"
  msgid "%d file" msgid_plural "%d files" msgstr[0] "%d fichier" msgstr[1] "%d fichiers"
  #, fuzzy
  msgid "Today" msgstr "Aujourd'hui"
  """

const arg1 = `{arg1, number, ::group-off}`

const french_message: Text =
  "\{count, plural, =0 \{{arg1} fichiers} one \{{arg1} fichier} other \{{arg1} fichiers}}"

const japanese = `msgid "" msgstr "Language: ja" msgid "{who}" msgstr "{who}さん"`
const usual = "--rules rules.json --out out --max-count 100"

const app_template = """
  msgid "%d file" msgid_plural "%d files" msgstr[0] "" msgstr[1] ""
  msgid "Today" msgstr ""
  """

fn with_tool(scene: fn()) {
  files = [
    ("rules.json", rules_file),
    ("fr.po", french),
    ("ja.po", japanese),
    ("app.pot", app_template),
  ]
  scenarios.run(main, autostart: false, files: files.map(x => (x.0, x.1.bytes)), scene)
}

fn only(key: Str, text: Str) -> Text { "\{\n  \"{key}\": \"{text}\"\n}\n" }

fn refusal(reason: Str) -> CommandResult {
  CommandResult { exit_code: 2, stderr: "replural: {reason}\n" }
}

test "approved messages and drafts go to separate files" with scenarios {
  with_tool(() => {
    expect run_command("fr.po {usual}") == CommandResult {
      stdout: "fr.po: for counts 0 to 100, one is form 0 or 1, other is form 1\n"
        + "fr.po: 1 approved, 1 draft, 0 untranslated, 0 left out\n",
    }

    expect read_file("out/fr.json") == only("%d file", french_message)
    expect read_file("out/drafts/fr.json") == only("Today", "Aujourd''hui")
  })
}

test "a message that has become a draft doesn't stay approved" with scenarios {
  with_tool(() => {
    expect run_command("fr.po {usual}").exit_code == 0
    write_file("fr.po", french.replace("#, fuzzy", "").replace(`msgid "%d`, "#, fuzzy\nmsgid \"%d"))
    expect run_command("fr.po {usual}").exit_code == 0
    expect read_file("out/fr.json") == only("Today", "Aujourd''hui")
    expect read_file("out/drafts/fr.json") == only("%d file", french_message)
  })
}

test "a message that's left out gives exit code 1, and the rest is written" with scenarios {
  with_tool(() => {
    result = run_command("fr.po {usual} --max-exceptions 0")
    expect result.exit_code == 1
    expect result.stdout.lines()[1]
      == `fr.po:2: left out "%d file": category one would need 1 exception `
        + `(the limit is 0): count 0 shows "%d fichiers", but count 1 shows "%d fichier"`
    expect read_file("out/fr.json") == "\{}\n"
    expect read_file("out/drafts/fr.json") == only("Today", "Aujourd''hui")
  })
}

test "the options reach every catalog" with scenarios {
  with_tool(() => {
    expect run_command("fr.po ja.po {usual}").exit_code == 1
    expect run_command("fr.po ja.po {usual} --unflagged brace").exit_code == 0
    expect read_file("out/ja.json") == only(`{who}`, `{who}さん`)

    expect run_command("fr.po {usual} --language en --guess-count").exit_code == 0
    expect read_file("out/en.json")
      == only("%d file", `{count, plural, one {# fichier} other {# fichiers}}`)
  })
}

test "a number that isn't the count keeps its own value" with scenarios {
  with_tool(() => {
    write_file(
      "en.po",
      `msgid "Line %d has an error" msgid_plural "Line %d has errors" msgstr[0] "%d" msgstr[1] "b"`
        + `msgid "%(count)s of %(all)d" msgid_plural "b" msgstr[0] "%(count)s" msgstr[1] "b"`,
    )

    expect run_command("en.po {usual} --language en").exit_code == 0
    expect saved("out/en.json").values() == [
      `{count, plural, one {{arg1, number, ::group-off}} other {b}}`,
      `{count_, plural, one {{count}} other {b}}`,
    ]
  })
}

test "a mistake in any input changes no output" with scenarios {
  with_tool(() => {
    write_file("bad.po", "\nmsgid")
    expect run_command("fr.po bad.po {usual}")
      == refusal("bad.po: line 2: expected a quoted string")
    expect run_command("fr.po x.po {usual}") == refusal(`"x.po": no such file or folder`)
    expect run_command("fr.po ./fr.po {usual}")
      == refusal("fr.po and ./fr.po are both for fr; give each its own --out")
    expect run_command("fr.po --rules fr.po --out out").exit_code == 2
    expect run_command("fr.po {usual} --max-exceptions -1").exit_code == 2
    expect run_command(usual).exit_code == 2
    expect read_file("out/fr.json") is none
  })
}

test "an input is never overwritten" with scenarios {
  with_tool(() => {
    write_file("fr.json", rules_file)
    expect run_command("fr.po --rules fr.json --out . --max-count 9")
      == refusal("the output would overwrite fr.json")
    expect read_file("fr.json") == rules_file

    write_file("out/drafts/ja.json", japanese)
    expect run_command("fr.po out/drafts/ja.json {usual}")
      == refusal("the output would overwrite out/drafts/ja.json")
    expect read_file("out/drafts/ja.json") == japanese and read_file("out/fr.json") is none
  })
}

test "an output that can't be written gives exit code 3" with scenarios {
  with_tool(() => {
    write_file("out", "")
    expect run_command("fr.po {usual}").exit_code == 3
  })
}

test "whatever fails, the approved catalog is the old one or the new one" with scenarios {
  with_tool(() => {
    expect run_command("ja.po {usual} --language fr").exit_code == 1
    check_all_or_nothing("fr.po {usual}", ignored_files: ["out/drafts/fr.json"])
  })
}

fn saved(path: Str) -> Map<Text, Text> {
  json.try_decode<Map<Text, Text>>(read_file(path) else "") else panic("{path} isn't a catalog")
}

const templated: Text = "{usual} --template app.pot"

test "a template gives two more files, and each such run replaces both" with scenarios {
  with_tool(() => {
    expect run_command("fr.po {usual}").exit_code == 0
    expect read_file("out/source/messages.json") is none

    expect run_command("fr.po {templated} --guess-count").exit_code == 0
    expect saved("out/source/messages.json").values()
      == [`{count, plural, =1 {# file} other {# files}}`, "Today"]
    expect json.parse(read_file("out/source/guide.json") else "").at("%d file").at("count").text()
      == "count"

    write_file("app.pot", `msgid "%x" msgstr ""`)
    write_file("ja.po", `msgid "" msgstr "Language: ja"`)
    expect run_command("ja.po {templated}").exit_code == 1
    expect read_file("out/source/messages.json") == "\{}\n"
    expect read_file("out/source/guide.json") == "\{}\n"
  })
}

test "with a template, a mistake in any input changes no output" with scenarios {
  with_tool(() => {
    expect run_command("fr.po {usual} --template x.pot")
      == refusal(`"x.pot": no such file or folder`)
    expect run_command("fr.po {usual} --template fr.po")
      == refusal("fr.po: line 2: the template has a translation")
    expect run_command("fr.po x.po {templated}").exit_code == 2
    expect read_file(each("out/fr.json", "out/source/messages.json", "out/source/guide.json"))
      is none
  })
}

test "no output overwrites the template, and its files overwrite no input" with scenarios {
  with_tool(() => {
    outputs = [
      "out/fr.json", "out/drafts/fr.json", "out/source/messages.json", "out/source/guide.json",
    ]
    output = outputs[each(0..4)]
    (input, contents) =
      each(("app.pot", app_template), ("fr.po", french), ("rules.json", rules_file))
    write_file(output, contents)
    expect run_command("fr.po {templated}".replace(input, output))
      == refusal("the output would overwrite {output}")
    expect outputs.filter_map(path => read_file(path)) == [contents]
  })
}

test "whatever fails, each source file is the old one or the new one" with scenarios {
  with_tool(() => {
    write_file("old.pot", `msgid "Yesterday" msgstr ""`)
    write_file("ja.po", `msgid "" msgstr "Language: ja"`)
    expect run_command("ja.po {usual} --template old.pot").exit_code == 0
    other = each("out/source/messages.json", "out/source/guide.json")
    check_all_or_nothing("ja.po {templated}", ignored_files: [other])
  })
}

// The line has to give the true number of exceptions, and two counts that show why.
fn check_excess(line: Str, entry: drawn.Entry, rows: [Row], limit: Int) {
  words = (line.cut_text("): category ").1 else "").words().list()
  category = drawn.categories.find_where(name => name == words[0]) else panic("no such category")
  needed = entry.fewest_exceptions(rows, category)
  expect needed > limit and words[3].to_int() == needed

  counts = line.split_text(" count ")[1..].filter_map(rest => rest.cut(' ').0.to_int())
  [odd, common] = counts else panic("two counts are needed")
  expect rows[odd].category == category and rows[common].category == category

  (odd_form, common_form) = (entry.written(rows[odd].form), entry.written(rows[common].form))
  expect odd_form != common_form
  expect line.ends_with(
    "(the limit is {limit}): count {odd} shows {json.quote(odd_form)}, "
      + "but count {common} shows {json.quote(common_form)}"
  )
}

test "a drawn catalog shows the same wording afterward, and only what must be is left out" (
  entries: Entries,
  rows: [Row; 9],
  limit: Small,
  number: Int?,  // If this is none, the number is the count, and the command is told to guess so.
) with scenarios {
  with_tool(() => {
    write_file("xx.po", drawn.catalog_for(entries, rows))
    write_file("xx.json", drawn.rules_for(rows))
    options = "--max-exceptions {limit}{if number is none { " --guess-count" } else { "" }}"
    result = run_command("xx.po --rules xx.json --out out --max-count 8 {options}")
    (approved, drafts) = (saved("out/xx.json"), saved("out/drafts/xx.json"))

    var written = 0, left_out = 0
    for index, entry in entries {
      listed = result.stdout.lines().first_where(line => line.contains("(context \"{index}\")"))
      if not entry.is_translated() {
        expect listed is none
      } else if entry.is_unfinished(rows) {
        left_out += 1
        expect listed is some(line) and line.contains(" is empty")
      } else if [0, 1, 2].any(category => entry.fewest_exceptions(rows, category) > limit) {
        left_out += 1
        check_excess(listed else panic("it isn't listed"), entry, rows, limit)
      } else {
        written += 1
        expect listed is none
        text = (if entry.is_fuzzy { drafts } else { approved }).get(entry.key(index))
          else panic("it isn't in its catalog")
        for count in 0..rows.size {
          expect icu_reader.show(text, entry.new_call(rows, count, number))
            == entry.shown_before(rows, count, number)
        }
      }
    }

    expect approved.size + drafts.size == written
    expect result.exit_code == if left_out == 0 { 0 } else { 1 }
  })
}
