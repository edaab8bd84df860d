// Converts a whole catalog, keeping approved messages, drafts and problems apart.
import ./message { Options, Unfaithful }
import ./new_catalog { Message, Problem }
import ./po { Entry }
import ./survey { Survey }
import ./template { Template }

pub type Conversion {
  pub readonly approved: List<Message>,
  pub readonly drafts: List<Message>,
  pub readonly problems: List<Problem>,
  pub readonly untranslated: Int,
}

type Outcome = converted(Message) | refused(reason: Text)

pub spec fn Conversion.is_made_from(
  self,
  entries: [Entry],
  survey: Survey?,
  options: Options,
  template: Template?,
) -> Bool {
  opaque

  // Every approved message stands for an entry that isn't a draft, and every draft for one that is.
  (every approved in @approved {
    any entry in entries {
      not entry.flags.has("fuzzy") and stands_for(approved, entry, survey, options, template)
    }
  })
    and (every draft in @drafts {
      any entry in entries {
        entry.flags.has("fuzzy") and stands_for(draft, entry, survey, options, template)
      }
    })
    // Nothing is listed without a reason.
    and (every problem in @problems {
      entries.has(problem.entry) and not is_convertible(problem.entry, survey, options, template)
    })
    // Every translation is written where it belongs, or else listed.
    and every entry in entries {
      entry.forms.all(form => form.size == 0)
        or @problems.any(problem => problem.entry == entry)
        or any written in (if entry.flags.has("fuzzy") { @drafts } else { @approved }) {
          stands_for(written, entry, survey, options, template)
        }
    }
}

// One call works in every language, for drafts too.
pub spec fn Conversion.follows(self, template: Template) -> Bool {
  (every approved in @approved { template.describes(approved) })
    and every draft in @drafts { template.describes(draft) }
}

// It has the entry's key, and shows the entry's wording.
pub spec fn stands_for(
  written: Message,
  entry: Entry,
  survey: Survey?,
  options: Options,
  template: Template?,
) -> Bool {
  written.key == po.key_of(entry)
    and as_called(entry, template) is some(called)
    and keeps_wording(written.text, called, survey, options)
}

spec fn keeps_wording(text: Text, entry: Entry, survey: Survey?, options: Options) -> Bool {
  if entry.source_plural is none {
    message.keeps_plain_wording(text, entry, options)
  } else {
    survey is some(surveyed) and message.keeps_plural_wording(text, entry, surveyed, options)
  }
}

spec fn is_convertible(
  entry: Entry,
  survey: Survey?,
  options: Options,
  template: Template?,
) -> Bool {
  as_called(entry, template) is some(called) and message.is_convertible(called, survey, options)
}

// The entry's forms, with any template's flags and source texts. It's none if the template has no
// source message for it, or if only one of the two is plural.
spec fn as_called(entry: Entry, template: Template?) -> Entry? {
  given = template else return entry
  current = try given.entries.get(entry.key())
  if given.guide.has(entry.key())
      and (current.source_plural is none) == (entry.source_plural is none) {
    Entry { ..current, forms: entry.forms }
  } else {
    none
  }
}

pub fn needs_survey(entries: [Entry]) -> Bool {
  entries.any(entry => entry.source_plural is not none and entry.is_translated())
}

// `survey` may be none unless the entries need one.
pub fn convert(
  entries: [Entry],
  survey: Survey?,
  options: Options,
  template: Template? = none,
) -> Conversion {
  claim result.is_made_from(entries, survey, options, template)
  claim if template is some(given) and given.options == options { result.follows(given) }
  claim every approved in result.approved { po.approves(entries, approved.key) }

  var conversion = Conversion { approved: [], drafts: [], problems: [], untranslated: 0 }
  for at, entry in entries {
    invariant conversion.is_made_from(entries[..at], survey, options, template)
    invariant if template is some(given) and given.options == options { conversion.follows(given) }

    if not entry.is_translated() {
      conversion.untranslated += 1
      continue
    }

    match convert_entry(entry, survey, options, template) {
      :converted(message) if entry.is_draft() => conversion.drafts.push(message)
      :converted(message) => conversion.approved.push(message)
      :refused(reason) => conversion.problems.push(Problem { entry, reason })
    }
  }

  if template is some(given) { conversion.untranslated = given.untranslated_in(entries) }
  conversion
}

fn convert_entry(entry: Entry, survey: Survey?, options: Options, template: Template?) -> Outcome {
  claim match result {
    :converted(converted) => stands_for(converted, entry, survey, options, template)
    :refused(_) => not is_convertible(entry, survey, options, template)
  }

  claim if result is :converted(converted)
      and template is some(given)
      and given.options == options {
    given.describes(converted)
  }

  text = {
    if template is some(given) {
      convert_forms(given.translated_by(entry), survey, options)
    } else {
      convert_forms(entry, survey, options)
    }
  } catch Unfaithful { reason } {
    return :refused(reason)
  }

  :converted(Message { key: entry.key(), text })
}

fn convert_forms(entry: Entry, survey: Survey?, options: Options) -> Text {
  claim if succeeds { keeps_wording(result, entry, survey, options) }
  claim if succeeds { message.answers_every_call(result, entry, options) }
  claim if fails { not message.is_convertible(entry, survey, options) }

  if entry.source_plural is none { return message.convert_plain(entry, options) }

  surveyed = survey else panic("a catalog with plural messages has a survey")
  message.convert_plural(entry, surveyed, options)
}
