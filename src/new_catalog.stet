// What converting an entry gives, for a catalog or the template, and the file that messages go in.
import json
import ./po { Entry }

pub data Message { key: Text, text: Text }

// An entry that's left out.
pub data Problem { entry: Entry, reason: Text }

// The file is a JSON object with all of these keys, and with nothing but these messages.
pub spec fn is_file_of(file: [u8], messages: [Message]) -> Bool {
  any catalog: Map<Text, Text> {
    json.means(file, catalog)
      and (every written in messages { catalog.has(written.key) })
      and every key, text in catalog { messages.has(Message { key, text }) }
  }
}

// Returns a new catalog's file.
pub fn to_json(messages: [Message]) -> Text {
  claim is_file_of(result, messages)

  json.pretty(json.encode(Map.of(messages, message => (message.key, message.text)))) + "\n"
}
