// Converts the app's gettext template into source messages, and a guide to calling them.
import json { Json }
import ./message { Call, Kind, Options, Unfaithful }
import ./new_catalog { Message, Problem }
import ./po { Entry }

pub type Template {
  pub readonly file_name: Text,
  pub readonly options: Options,
  // This has the messages that were left out too.
  pub readonly entries: Map<Text, Entry>,
  pub readonly messages: List<Message>,
  pub readonly guide: Map<Text, Guide>,
  pub readonly problems: List<Problem>,
}
  claim every key, entry in @entries { key == po.key_of(entry) }
  // Every source message shows its entry's source text, and is called as its guide says.
  claim every written in @messages {
    @describes(written)
      and @entries.get(written.key) is some(entry)
      and message.keeps_source_wording(written.text, entry, @options)
  }
  // Every guide has a source message, and its entry's call, notes and places.
  claim every key, guide in @guide {
    @messages.any(written => written.key == key)
      and @entries.get(key) is some(entry)
      and message.is_call_for(guide.call(), entry, @options)
      and guide.notes == entry.remarks.notes
      and guide.places == entry.remarks.places
  }
  // An entry is written if it can be, and otherwise it's listed.
  claim every key, entry in @entries {
    @guide.has(key) == message.has_convertible_source(entry, @options)
      and @guide.has(key) != @problems.any(problem => po.key_of(problem.entry) == key)
  }
  claim every problem in @problems {
    any key, _ in @entries { key == po.key_of(problem.entry) }
  }

// What the app's programmer needs to know about one source message.
pub data Guide { count: Text?, arguments: Map<Text, Kind>, notes: List<Text>, places: List<Text> }

Guide is Json { writes_null = true }

spec fn Guide.call(self) -> Call { Call { count: @count, arguments: @arguments } }

// The message can be shown with the call that the guide has for its key.
pub spec fn Template.describes(self, written: Message) -> Bool {
  @guide.get(written.key) is some(guide) and message.answers_to(written.text, guide.call())
}

pub fn read(file_name: Str, bytes: [u8], options: Options) -> Template {
  claim if succeeds { result.options == options }

  // It has just the file's entries, and none of them is translated.
  claim if succeeds {
    po.parse(bytes, true) returns catalog
      and (every _, entry in result.entries { catalog.entries.has(entry) })
      and every entry in catalog.entries {
        result.entries.get(entry.key()) == entry and entry.forms.all(form => form.size == 0)
      }
  }

  entries = po.parse(bytes, keeps_remarks: true).entries
  var template = Template {
    file_name,
    options,
    entries: Map(),
    messages: [],
    guide: Map(),
    problems: [],
  }

  for at, entry in entries {
    invariant template.options == options
    invariant every key, _ in template.entries {
      any done in 0..at { template.entries[key] == entries[done] }
    }

    invariant every done in entries[..at] {
      template.entries.get(done.key()) == done and done.forms.all(form => form.size == 0)
    }

    if entry.is_translated() {
      fail po.Invalid { line: entry.line, reason: "the template has a translation" }
    }

    template.add(entry)
  }

  template
}

fn Template.add(edit self, entry: Entry) {
  proved require every key, _ in @entries { key != po.key_of(entry) }
  claim @options == old @options
  claim every key: Text {
    @entries.get(key) == if key == po.key_of(entry) { entry } else { (old @entries).get(key) }
  }

  key = entry.key()
  @entries[key] = entry
  (text, call) = (
    message.convert_source(entry, @options),
    message.call_of(entry, @options),
  ) catch Unfaithful { reason } {
    @problems.push(Problem { entry, reason })
    return
  }

  @messages.push(Message { key, text })
  @guide[key] = Guide {
    count: call.count,
    arguments: call.arguments,
    notes: entry.remarks.notes,
    places: entry.remarks.places,
  }
}

// Returns the template's entry with this one's forms, since its flags and source texts say what the
// app passes today.
pub fn Template.translated_by(self, entry: Entry) -> Entry {
  key = entry.key()
  current = @entries.get(key) else fail Unfaithful { reason: "it isn't in the template" }
  if not @guide.has(key) { fail Unfaithful { reason: "its source text was left out" } }
  if (current.source_plural is none) != (entry.source_plural is none) {
    fail Unfaithful { reason: "it's plural in only one of the template and the catalog" }
  }

  Entry { ..current, forms: entry.forms }
}

// Counts the template's messages that a catalog with these entries doesn't translate.
pub fn Template.untranslated_in(self, entries: [Entry]) -> Int {
  var translated = Set<Text>()
  for entry in entries {
    if entry.is_translated() { translated.add(entry.key()) }
  }

  @entries.count((key, _) => not translated.has(key))
}

pub fn Template.guide_json(self) -> Text {
  claim json.means(result, @guide)

  json.pretty(json.encode(@guide)) + "\n"
}
