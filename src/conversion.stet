// Converts a whole catalog, keeping approved messages, drafts and problems apart.
import json
import ./message { Options, Unfaithful }
import ./po { Entry }
import ./survey { Survey }

pub data Message { key: Text, text: Text }
pub data Problem { entry: Entry, reason: Text }

pub type Conversion {
  pub readonly approved: List<Message>,
  pub readonly drafts: List<Message>,
  pub readonly problems: List<Problem>,
  pub readonly untranslated: Int,
}

type Outcome = converted(Message) | refused(reason: Text)

pub fn needs_survey(entries: [Entry]) -> Bool {
  entries.any(entry => entry.source_plural is not none and entry.is_translated())
}

// `survey` may be none unless the entries need one.
pub fn convert(entries: [Entry], survey: Survey?, options: Options) -> Conversion {
  // Every approved message was made from an entry that isn't a draft.
  claim every message in result.approved { has_approved_source(message, entries, survey, options) }

  // Every translation is written where it belongs, or else listed.
  claim every entry in entries { is_accounted_for(entry, result, survey, options) }

  var conversion = Conversion { approved: [], drafts: [], problems: [], untranslated: 0 }
  for entry in entries {
    if not entry.is_translated() {
      conversion.untranslated += 1
      continue
    }

    match convert_entry(entry, survey, options) {
      :converted(message) if entry.is_draft() => conversion.drafts.push(message)
      :converted(message) => conversion.approved.push(message)
      :refused(reason) => conversion.problems.push(Problem { entry, reason })
    }
  }

  conversion
}

// Returns a new catalog's file.
pub fn to_json(messages: [Message]) -> Text {
  json.pretty(json.encode(Map.of(messages, message => (message.key, message.text)))) + "\n"
}

fn convert_entry(entry: Entry, survey: Survey?, options: Options) -> Outcome {
  text = {
    if entry.source_plural is not none {
      surveyed = survey else panic("a catalog with plural messages has a survey")
      message.convert_plural(entry, surveyed, options)
    } else {
      message.convert_plain(entry, options)
    }
  } catch Unfaithful { reason } {
    return :refused(reason)
  }

  :converted(Message { key: entry.key(), text })
}

spec fn has_approved_source(
  message: Message,
  entries: [Entry],
  survey: Survey?,
  options: Options,
) -> Bool {
  any entry in entries {
    not entry.flags.has("fuzzy") and convert_entry(entry, survey, options) == :converted(message)
  }
}

spec fn is_accounted_for(
  entry: Entry,
  conversion: Conversion,
  survey: Survey?,
  options: Options,
) -> Bool {
  if entry.forms.all(form => form.size == 0) { return true }

  match convert_entry(entry, survey, options) {
    :converted(message) if entry.flags.has("fuzzy") => conversion.drafts.has(message)
    :converted(message) => conversion.approved.has(message)
    :refused(reason) => conversion.problems.has(Problem { entry, reason })
  }
}
