// Converts the app's gettext template into source messages, and a guide to calling them.
import json { Json }
import ./conversion { Message, Problem }
import ./message { Kind, Options, Unfaithful }
import ./po { Entry }

pub type Template {
  pub readonly file_name: Text,
  pub readonly messages: List<Message>,
  pub readonly guide: Map<Text, Guide>,
  pub readonly problems: List<Problem>,
}

// What the app's programmer needs to know about one source message.
pub data Guide { count: Text?, arguments: Map<Text, Kind>, notes: List<Text>, places: List<Text> }

Guide is Json { writes_null = true }

pub fn read(file_name: Str, bytes: [u8], options: Options) -> Template {
  var template = Template { file_name, messages: [], guide: Map(), problems: [] }
  for entry in entries_in(bytes) {
    (text, call) = (
      message.convert_source(entry, options),
      message.call_of(entry, options),
    ) catch Unfaithful { reason } {
      template.problems.push(Problem { entry, reason })
      continue
    }

    template.messages.push(Message { key: entry.key(), text })
    template.guide[entry.key()] = Guide {
      count: call.count,
      arguments: call.arguments,
      notes: entry.remarks.notes,
      places: entry.remarks.places,
    }
  }

  template
}

// Source text is never a draft, so the fuzzy flags are dropped.
fn entries_in(bytes: [u8]) -> List<Entry> {
  var entries = po.parse(bytes, keeps_remarks: true).entries
  for edit entry in entries {
    if entry.is_translated() {
      fail po.Invalid { line: entry.line, reason: "the template has a translation" }
    }

    entry.flags.retain(flag => flag != "fuzzy")
  }

  entries
}

pub fn Template.guide_json(self) -> Text { json.pretty(json.encode(@guide)) + "\n" }

// Lists what was left out, and gives the totals.
pub fn Template.report(self) -> List<Text> {
  var lines = @problems.map(problem => problem.report(@file_name))
  written = @messages.size.with_noun("source message", "source messages")
  lines.push("{@file_name}: {written}, {@problems.size} left out")
  lines
}
