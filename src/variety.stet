// Fills the gaps in a variety's catalog, such as de_AT's, from its fallbacks, as gettext did.
part variety_terms

import ./conversion { Conversion }
import ./job { Job }
import ./language_code
import ./new_catalog { Message }
import ./po { Entry }
import ./settings { Settings }
import ./survey { Survey }
import ./template { Template }

// What a variety gets from the catalog with this name. There's only a survey if that includes a
// plural message.
pub data Filling { file_name: Text, survey: Survey?, conversion: Conversion }

// A job, with what it gets from each of its fallbacks. Only a variety can have any.
pub data FilledJob { job: Job, fillings: List<Filling> }

// A mistake in the conditions that this variety needs.
pub data Unfillable { file_name: Text, reason: Text }

// Nothing is filled unless the settings ask for it.
pub fn fill_all(take jobs: List<Job>, settings: Settings) -> List<FilledJob> {
  proved require not settings.fills_varieties or every job in jobs { job.is_fillable() }
  claim if succeeds { are_filled_from(result, old jobs, settings) }

  var all_fillings = List<List<Filling>>()
  for at, job in jobs {
    invariant all_fillings.size == at and every done, made in all_fillings {
      are_fillings_if_asked(made, jobs[done], jobs, settings)
        and every filling in made { filling.is_harmless_to(jobs[done], settings) }
    }

    fillings: List<Filling> = if settings.fills_varieties {
      fillings_for(job, jobs, settings) catch e {
        fail Unfillable { file_name: job.file_name, reason: e.reason }
      }
    } else {
      []
    }

    all_fillings.push(fillings)
  }

  var filled = List<FilledJob>()
  for at, job in take jobs {
    filled.push(FilledJob { job, fillings: replace(edit all_fillings[at], []) })
  }

  filled
}

// Returns the approved file, with the catalog's own messages and then any that were filled in.
pub fn FilledJob.approved_json(self) -> Text {
  claim new_catalog.is_file_of(result, @job.conversion.approved + @added())

  if @fillings.is_empty() { return new_catalog.to_json(@job.conversion.approved) }
  new_catalog.to_json(
    @job.conversion.approved + @fillings.flat_map(filling => filling.conversion.approved)
  )
}

// Nothing was left out, of its own catalog or of what was to be filled in.
pub fn FilledJob.is_complete(self) -> Bool {
  @job.conversion.problems.is_empty()
    and @fillings.all(filling => filling.conversion.problems.is_empty())
}

// It's empty unless the job is for a variety that has a fallback among the jobs.
fn fillings_for(variety: Job, jobs: [Job], settings: Settings) -> List<Filling> {
  claim if succeeds { are_fillings_for(result, variety, jobs, settings) }
  claim if succeeds {
    every filling in result { filling.is_harmless_to(variety, settings) }
  }

  // No fallback's message is covered up by a later one's.
  claim if succeeds {
    every at, filling in result {
      every before in result[..at] {
        every filled in filling.conversion.approved {
          every kept in before.conversion.approved { filled.key != kept.key }
        }
      }
    }
  }

  fallbacks = fallbacks_among(jobs, variety.code)
  var fillings = List<Filling>()
  for at, fallback in fallbacks {
    invariant fillings.size == at
      and every done, made in fillings { made.comes_first(fallbacks[..done], fallbacks[done]) }

    fillings.push(fill(variety, fallbacks[..at], fallback, settings))
  }

  fillings
}

fn fallbacks_among(jobs: [Job], code: Str) -> List<read Job> {
  claim every found in result {
    any other in jobs { identical(other, found) }
  }

  claim result.map(found => found.code)
    == language_code.fallbacks_of(code).filter(wanted => jobs.any(other => other.code == wanted))

  language_code.fallbacks_of(code)
    .filter_map(wanted => jobs.first_where(other => other.code == wanted))
}

// The messages are converted again and not copied. gettext picked their forms by the fallback's
// formula, but the new system will use the variety's conditions, and pt_PT's aren't pt's.
fn fill(variety: Job, earlier: [read Job], fallback: Job, settings: Settings) -> Filling {
  claim if succeeds { result.is_made_from(variety, earlier, fallback, settings) }
  claim if succeeds { result.is_harmless_to(variety, settings) }
  claim if succeeds { result.comes_first(earlier, fallback) }

  gaps = gaps_in(variety, earlier, fallback)
  survey: Survey? = if conversion.needs_survey(gaps) {
    own = fallback.survey else panic("a catalog with plural messages has a survey")
    job.survey_for(own.formula, variety.code, settings)
  } else {
    none
  }

  converted = conversion.convert(gaps, survey, settings.options, settings.template)

  // The gaps that were converted are the ones that the claim speaks of.
  prove converted.is_made_from(
    gaps_among(variety, earlier, fallback),
    survey,
    settings.options,
    settings.template,
  )

  Filling { file_name: fallback.file_name, survey, conversion: converted }
}

// Returns the entries of the fallback's approved messages that neither the variety nor an earlier
// fallback has an approved translation for. One that was left out still counts, since gettext
// showed it.
fn gaps_in(variety: Job, earlier: [read Job], fallback: Job) -> List<Entry> {
  claim result == gaps_among(variety, earlier, fallback)

  var offered = Set<Text>(), translated = Set<Text>()
  for at, message in fallback.conversion.approved {
    invariant every key: Text {
      offered.has(key) == fallback.conversion.approved[..at].any(done => done.key == key)
    }

    offered.add(message.key)
  }

  add_approved_keys(edit translated, kept_entries(variety))
  for at, tried in earlier {
    invariant every key: Text {
      translated.has(key)
        == (approves(variety, key) or earlier[..at].any(done => approves(done, key)))
    }

    add_approved_keys(edit translated, kept_entries(tried))
  }

  kept_entries(fallback)
    .filter(entry => offered.has(entry.key()) and not translated.has(entry.key()))
}

fn kept_entries(job: Job) -> [Entry] {
  job.entries else panic("a job keeps its entries if filling is asked for")
}

fn add_approved_keys(edit keys: Set<Text>, entries: [Entry]) {
  claim every key: Text {
    keys.has(key) == ((old keys).has(key) or po.approves(entries, key))
  }

  for entry in entries {
    if entry.is_translated() and not entry.is_draft() { keys.add(entry.key()) }
  }
}
