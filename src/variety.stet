// Fills the gaps in a variety's catalog, such as de_AT's, from its language's, as gettext did.
import ./conversion { Conversion }
import ./job { Job, Settings }
import ./po { Entry }
import ./survey { Survey }

// What a variety gets from the catalog with this name. There's only a survey if that includes a
// plural message.
pub data Filling { file_name: Text, survey: Survey?, conversion: Conversion }

const separators = ascii_set("_-@.")

// It's none unless the job is for a variety whose language is among the jobs.
pub fn filling_for(variety: Job, jobs: [Job], settings: Settings) -> Filling? {
  code = try language_of(variety.language)
  fill(variety, try jobs.first_where(other => other.language == code), settings)
}

// It's none for a code that isn't a variety's.
fn language_of(code: Str) -> Str? { code[..try code.find_in(separators)] }

// The messages are converted again and not copied. gettext picked their forms by the language's
// formula, but the new system will use the variety's conditions, and pt_PT's aren't pt's.
fn fill(variety: Job, language: Job, settings: Settings) -> Filling {
  gaps = gaps_in(variety, language)
  survey: Survey? = if conversion.needs_survey(gaps) {
    own = language.survey else panic("a catalog with plural messages has a survey")
    job.survey_for(own.formula, variety.language, settings)
  } else {
    none
  }

  converted = conversion.convert(gaps, survey, settings.options, settings.template)
  Filling { file_name: language.file_name, survey, conversion: converted }
}

// Returns the entries of the language's approved messages that the variety has no approved
// translation for. One that was left out still counts, since gettext showed it.
fn gaps_in(variety: Job, language: Job) -> List<Entry> {
  var offered = Set<Text>(), translated = Set<Text>()
  for message in language.conversion.approved { offered.add(message.key) }
  for entry in variety.entries {
    if entry.is_translated() and not entry.is_draft() { translated.add(entry.key()) }
  }

  language.entries.filter(entry => offered.has(entry.key()) and not translated.has(entry.key()))
}
