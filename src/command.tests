// Helpers for the main*.tests files, which run the real command on a simulated machine.
import json
import server/scenarios { CommandResult, read_file, write_file }
import ./fixtures { rules_file }
import ./main

pub const french = """
  msgid "" msgstr "Language: fr\\nPlural-Forms: nplurals=2; plural=n != 1;\\n"
  msgid "%d file" msgid_plural "%d files" msgstr[0] "%d fichier" msgstr[1] "%d fichiers"
  #, fuzzy
  msgid "Today" msgstr "Aujourd'hui"
  """

pub const japanese = `msgid "" msgstr "Language: ja" msgid "{who}" msgstr "{who}さん"`

pub const app_template = """
  msgid "%d file" msgid_plural "%d files" msgstr[0] "" msgstr[1] ""
  msgid "Today" msgstr ""
  """

pub const usual = "--rules rules.json --out out --max-count 100"
pub const templated: Text = "{usual} --template app.pot"
pub const filling: Text = "{usual} --fill-varieties"

// What a lone %d becomes.
pub const arg1 = `{arg1, number, ::group-off}`

// Plays the scene in a folder that has rules.json, fr.po, ja.po and app.pot.
pub fn with_tool(scene: fn()) {
  files = [
    ("rules.json", rules_file),
    ("fr.po", french),
    ("ja.po", japanese),
    ("app.pot", app_template),
  ]
  scenarios.run(main.main, autostart: false, files: files.map(x => (x.0, x.1.bytes)), scene)
}

// The first entry is on line 7.
pub fn write_catalog(code: Str, entries: Str, formula: Str = "nplurals=2; plural=n != 1;") {
  write_file(
    "{code}.po",
    """
      msgid ""
      msgstr ""
      "Language: {code}\\n"
      "Content-Type: text/plain; charset=UTF-8\\n"
      "Plural-Forms: {formula}\\n"

      {entries}
      """,
  )
}

// The first entry is on line 8.
pub fn write_template(entries: Str) {
  write_file(
    "app.pot",
    """
      #, fuzzy
      msgid ""
      msgstr ""
      "Language: \\n"
      "Content-Type: text/plain; charset=CHARSET\\n"
      "Plural-Forms: nplurals=INTEGER; plural=EXPRESSION;\\n"

      {entries}
      """,
  )
}

// Reads back a new catalog.
pub fn saved(path: Str) -> Map<Text, Text> {
  json.try_decode<Map<Text, Text>>(read_file(path) else "") else panic("{path} isn't a catalog")
}

// Returns a new catalog's file that has just this message.
pub fn only(key: Str, text: Str) -> Text { "\{\n  \"{key}\": \"{text}\"\n}\n" }

pub fn refusal(reason: Str) -> CommandResult {
  CommandResult { exit_code: 2, stderr: "replural: {reason}\n" }
}
