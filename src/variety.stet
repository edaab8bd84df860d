// Fills the gaps in a variety's catalog, such as de_AT's, from its fallbacks, as gettext did.
import ./conversion { Conversion }
import ./job { Job }
import ./language_code
import ./po { Entry }
import ./settings { Settings }
import ./survey { Survey }

// What a variety gets from the catalog with this name. There's only a survey if that includes a
// plural message.
pub data Filling { file_name: Text, survey: Survey?, conversion: Conversion }

// There's a filling from each of the variety's fallbacks that's among the jobs, in their order.
pub spec fn are_fillings_for(
  fillings: [Filling],
  variety: Job,
  jobs: [Job],
  settings: Settings,
) -> Bool {
  opaque
  fallbacks = fallbacks_among(jobs, variety.code)
  fillings.size == fallbacks.size and every at, made in fillings {
    made.is_made_from(variety, fallbacks[..at], fallbacks[at], settings)
  }
}

// Each gap is filled or listed, and nothing else is. It's worded by the fallback's formula, for the
// variety's conditions.
spec fn Filling.is_made_from(
  self,
  variety: Job,
  earlier: [read Job],
  fallback: Job,
  settings: Settings,
) -> Bool {
  opaque
  gaps = gaps_among(variety, earlier, fallback)
  @file_name == fallback.file_name
    and @conversion.is_made_from(gaps, @survey, settings.options, settings.template)
    and if @survey is some(survey) {
      fallback.survey is some(own)
        and survey.formula == own.formula
        and survey.rules == settings.rules.for_code(variety.code)
        and survey.limits == settings.limits
    } else {
      every entry in gaps {
        entry.source_plural is none or entry.forms.all(form => form.size == 0)
      }
    }
}

// It covers up none of the variety's approved translations, and needs no call but the guide's.
pub spec fn Filling.is_harmless_to(self, variety: Job, settings: Settings) -> Bool {
  (every filled in @conversion.approved { not po.approves(variety.entries, filled.key) })
    and (settings.template is not some(template)
      or template.options != settings.options
      or @conversion.follows(template))
}

// Each filled message is one that the fallback translates, and that gettext found nowhere earlier.
spec fn Filling.comes_first(self, earlier: [read Job], fallback: Job) -> Bool {
  every filled in @conversion.approved {
    po.approves(fallback.entries, filled.key)
      and every tried in earlier { not po.approves(tried.entries, filled.key) }
  }
}

spec fn gaps_among(variety: Job, earlier: [read Job], fallback: Job) -> [Entry] {
  fallback.entries.filter(entry => {
    fallback.conversion.approved.any(message => message.key == po.key_of(entry))
      and not po.approves(variety.entries, po.key_of(entry))
      and not earlier.any(tried => po.approves(tried.entries, po.key_of(entry)))
  })
}

// It's empty unless the job is for a variety that has a fallback among the jobs.
pub fn fillings_for(variety: Job, jobs: [Job], settings: Settings) -> List<Filling> {
  claim if succeeds { are_fillings_for(result, variety, jobs, settings) }
  claim if succeeds {
    every filling in result { filling.is_harmless_to(variety, settings) }
  }

  // No fallback's message is covered up by a later one's.
  claim if succeeds {
    every at, filling in result {
      every before in result[..at] {
        every filled in filling.conversion.approved {
          every kept in before.conversion.approved { filled.key != kept.key }
        }
      }
    }
  }

  fallbacks = fallbacks_among(jobs, variety.code)
  var fillings = List<Filling>()
  for at, fallback in fallbacks {
    invariant fillings.size == at
      and every done, made in fillings { made.comes_first(fallbacks[..done], fallbacks[done]) }

    fillings.push(fill(variety, fallbacks[..at], fallback, settings))
  }

  fillings
}

fn fallbacks_among(jobs: [Job], code: Str) -> List<read Job> {
  claim every found in result {
    any other in jobs { identical(other, found) }
  }

  claim result.map(found => found.code)
    == language_code.fallbacks_of(code).filter(wanted => jobs.any(other => other.code == wanted))

  language_code.fallbacks_of(code)
    .filter_map(wanted => jobs.first_where(other => other.code == wanted))
}

// The messages are converted again and not copied. gettext picked their forms by the fallback's
// formula, but the new system will use the variety's conditions, and pt_PT's aren't pt's.
fn fill(variety: Job, earlier: [read Job], fallback: Job, settings: Settings) -> Filling {
  claim if succeeds { result.is_made_from(variety, earlier, fallback, settings) }
  claim if succeeds { result.is_harmless_to(variety, settings) }
  claim if succeeds { result.comes_first(earlier, fallback) }

  gaps = gaps_in(variety, earlier, fallback)
  survey: Survey? = if conversion.needs_survey(gaps) {
    own = fallback.survey else panic("a catalog with plural messages has a survey")
    job.survey_for(own.formula, variety.code, settings)
  } else {
    none
  }

  converted = conversion.convert(gaps, survey, settings.options, settings.template)

  // The gaps that were converted are the ones that the claim speaks of.
  prove converted.is_made_from(
    gaps_among(variety, earlier, fallback),
    survey,
    settings.options,
    settings.template,
  )

  Filling { file_name: fallback.file_name, survey, conversion: converted }
}

// Returns the entries of the fallback's approved messages that neither the variety nor an earlier
// fallback has an approved translation for. One that was left out still counts, since gettext
// showed it.
fn gaps_in(variety: Job, earlier: [read Job], fallback: Job) -> List<Entry> {
  claim result == gaps_among(variety, earlier, fallback)

  var offered = Set<Text>(), translated = Set<Text>()
  for at, message in fallback.conversion.approved {
    invariant every key: Text {
      offered.has(key) == fallback.conversion.approved[..at].any(done => done.key == key)
    }

    offered.add(message.key)
  }

  add_approved_keys(edit translated, variety.entries)
  for at, tried in earlier {
    invariant every key: Text {
      translated.has(key)
        == (po.approves(variety.entries, key)
          or earlier[..at].any(done => po.approves(done.entries, key)))
    }

    add_approved_keys(edit translated, tried.entries)
  }

  fallback.entries.filter(entry => offered.has(entry.key()) and not translated.has(entry.key()))
}

fn add_approved_keys(edit keys: Set<Text>, entries: [Entry]) {
  claim every key: Text {
    keys.has(key) == ((old keys).has(key) or po.approves(entries, key))
  }

  for entry in entries {
    if entry.is_translated() and not entry.is_draft() { keys.add(entry.key()) }
  }
}
