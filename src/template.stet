// Converts the app's gettext template into source messages, and a guide to calling them.
import json { Json }
import ./conversion { Message, Problem }
import ./message { Kind, Options, Unfaithful }
import ./po { Entry }

pub type Template {
  pub readonly file_name: Text,
  // This has the messages that were left out too.
  pub readonly entries: Map<Text, Entry>,
  pub readonly messages: List<Message>,
  pub readonly guide: Map<Text, Guide>,
  pub readonly problems: List<Problem>,
}

// What the app's programmer needs to know about one source message.
pub data Guide { count: Text?, arguments: Map<Text, Kind>, notes: List<Text>, places: List<Text> }

Guide is Json { writes_null = true }

pub fn read(file_name: Str, bytes: [u8], options: Options) -> Template {
  var template = Template { file_name, entries: Map(), messages: [], guide: Map(), problems: [] }
  for entry in entries_in(bytes) {
    template.entries[entry.key()] = entry
    (text, call) = (
      message.convert_source(entry, options),
      message.call_of(entry, options),
    ) catch Unfaithful { reason } {
      template.problems.push(Problem { entry, reason })
      continue
    }

    template.messages.push(Message { key: entry.key(), text })
    template.guide[entry.key()] = Guide {
      count: call.count,
      arguments: call.arguments,
      notes: entry.remarks.notes,
      places: entry.remarks.places,
    }
  }

  template
}

// Source text is never a draft, so the fuzzy flags are dropped.
fn entries_in(bytes: [u8]) -> List<Entry> {
  var entries = po.parse(bytes, keeps_remarks: true).entries
  for edit entry in entries {
    if entry.is_translated() {
      fail po.Invalid { line: entry.line, reason: "the template has a translation" }
    }

    entry.flags.retain(flag => flag != "fuzzy")
  }

  entries
}

// Returns the template's entry with this one's forms, since its flags and source texts say what the
// app passes today.
pub fn Template.translated_by(self, entry: Entry) -> Entry {
  key = entry.key()
  current = @entries.get(key) else fail Unfaithful { reason: "it isn't in the template" }
  if not @guide.has(key) { fail Unfaithful { reason: "its source text was left out" } }
  if (current.source_plural is none) != (entry.source_plural is none) {
    fail Unfaithful { reason: "it's plural in only one of the template and the catalog" }
  }

  Entry { ..current, forms: entry.forms }
}

// Counts the template's messages that a catalog with these entries doesn't translate.
pub fn Template.untranslated_in(self, entries: [Entry]) -> Int {
  var translated = Set<Text>()
  for entry in entries {
    if entry.is_translated() { translated.add(entry.key()) }
  }

  @entries.count((key, _) => not translated.has(key))
}

pub fn Template.guide_json(self) -> Text { json.pretty(json.encode(@guide)) + "\n" }

// Lists what was left out, and gives the totals.
pub fn Template.report(self) -> List<Text> {
  var lines = @problems.map(problem => problem.report(@file_name))
  written = @messages.size.with_noun("source message", "source messages")
  lines.push("{@file_name}: {written}, {@problems.size} left out")
  lines
}
