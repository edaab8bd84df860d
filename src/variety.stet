// Fills the gaps in a variety's catalog, such as de_AT's, from its language's, as gettext did.
import ./job { Job }
import ./po { Entry }

const separators = ascii_set("_-@.")

// It's none for a code that isn't a variety's.
fn language_of(code: Str) -> Str? { code[..try code.find_in(separators)] }

// Returns the entries of the language's approved messages that the variety has no approved
// translation for. One that was left out still counts, since gettext showed it.
fn gaps_in(variety: Job, language: Job) -> List<Entry> {
  var offered = Set<Text>(), translated = Set<Text>()
  for message in language.conversion.approved { offered.add(message.key) }
  for entry in variety.entries {
    if entry.is_translated() and not entry.is_draft() { translated.add(entry.key()) }
  }

  language.entries.filter(entry => offered.has(entry.key()) and not translated.has(entry.key()))
}
