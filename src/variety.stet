// Fills the gaps in a variety's catalog, such as de_AT's, from its language's, as gettext did.
import ./conversion { Conversion, Message }
import ./job { Job, Settings }
import ./po { Entry }
import ./survey { Survey }

// What a variety gets from the catalog with this name. There's only a survey if that includes a
// plural message.
pub data Filling { file_name: Text, survey: Survey?, conversion: Conversion }

const separators = ascii_set("_-@.")

// The job has a filling just if its language is among the jobs, and then it's made from that one.
pub spec fn is_filling_for(
  filling: Filling?,
  variety: Job,
  jobs: [Job],
  settings: Settings,
) -> Bool {
  opaque
  if filling is some(made) {
    any language in jobs {
      is_language_of(language.language, variety.language)
        and made.is_made_from(variety, language, settings)
    }
  } else {
    every other in jobs { not is_language_of(other.language, variety.language) }
  }
}

spec fn is_language_of(language: [u8], code: [u8]) -> Bool {
  code.find_where(byte => byte is '_' | '-' | '@' | '.') is some(end) and language == code[..end]
}

// Each gap is filled or listed, and nothing else is. It's worded by the language's formula, for the
// variety's conditions.
spec fn Filling.is_made_from(self, variety: Job, language: Job, settings: Settings) -> Bool {
  opaque
  gaps = gaps_among(language.entries, language.conversion.approved, variety.entries)
  @file_name == language.file_name
    and @conversion.is_made_from(gaps, @survey, settings.options, settings.template)
    and if @survey is some(survey) {
      language.survey is some(own)
        and survey.formula == own.formula
        and survey.rules == settings.rules.for_language(variety.language)
        and survey.limits == settings.limits
    } else {
      every entry in gaps {
        entry.source_plural is none or entry.forms.all(form => form.size == 0)
      }
    }
}

// It covers up none of the variety's approved translations, and needs no call but the guide's.
pub spec fn Filling.is_harmless_to(self, variety: Job, settings: Settings) -> Bool {
  (every filled in @conversion.approved { not po.approves(variety.entries, filled.key) })
    and (settings.template is not some(app)
      or app.options != settings.options
      or @conversion.follows(app))
}

spec fn gaps_among(entries: [Entry], approved: [Message], own: [Entry]) -> [Entry] {
  entries.filter(entry => {
    approved.any(message => message.key == po.key_of(entry))
      and not po.approves(own, po.key_of(entry))
  })
}

// It's none unless the job is for a variety whose language is among the jobs.
pub fn filling_for(variety: Job, jobs: [Job], settings: Settings) -> Filling? {
  claim if succeeds { is_filling_for(result, variety, jobs, settings) }
  claim if succeeds and result is some(filling) { filling.is_harmless_to(variety, settings) }

  code = try language_of(variety.language)
  fill(variety, try jobs.first_where(other => other.language == code), settings)
}

// It's none for a code that isn't a variety's.
fn language_of(code: Str) -> Str? {
  claim every language: Text { is_language_of(language, code) == (result == language) }

  code[..try code.find_in(separators)]
}

// The messages are converted again and not copied. gettext picked their forms by the language's
// formula, but the new system will use the variety's conditions, and pt_PT's aren't pt's.
fn fill(variety: Job, language: Job, settings: Settings) -> Filling {
  claim if succeeds { result.is_made_from(variety, language, settings) }
  claim if succeeds { result.is_harmless_to(variety, settings) }

  gaps = gaps_in(variety, language)
  survey: Survey? = if conversion.needs_survey(gaps) {
    own = language.survey else panic("a catalog with plural messages has a survey")
    job.survey_for(own.formula, variety.language, settings)
  } else {
    none
  }

  converted = conversion.convert(gaps, survey, settings.options, settings.template)

  // The gaps that were converted are the ones that the claim speaks of.
  prove converted.is_made_from(
    gaps_among(language.entries, language.conversion.approved, variety.entries),
    survey,
    settings.options,
    settings.template,
  )

  Filling { file_name: language.file_name, survey, conversion: converted }
}

// Returns the entries of the language's approved messages that the variety has no approved
// translation for. One that was left out still counts, since gettext showed it.
fn gaps_in(variety: Job, language: Job) -> List<Entry> {
  claim result == gaps_among(language.entries, language.conversion.approved, variety.entries)

  var offered = Set<Text>(), translated = Set<Text>()
  for at, message in language.conversion.approved {
    invariant every key: Text {
      offered.has(key) == language.conversion.approved[..at].any(done => done.key == key)
    }

    offered.add(message.key)
  }

  for at, entry in variety.entries {
    invariant every key: Text {
      translated.has(key) == po.approves(variety.entries[..at], key)
    }

    if entry.is_translated() and not entry.is_draft() { translated.add(entry.key()) }
  }

  language.entries.filter(entry => offered.has(entry.key()) and not translated.has(entry.key()))
}
