// What the claims about filling mean. None of this is built.
part of variety

// Each job is just as it was, and each filling is made from the jobs alone, not from another
// filling.
pub spec fn are_filled_from(all_filled: [FilledJob], jobs: [Job], settings: Settings) -> Bool {
  all_filled.size == jobs.size and every at, filled in all_filled {
    identical(filled.job, jobs[at])
      and are_fillings_if_asked(filled.fillings, jobs[at], jobs, settings)
      and filled.only_adds()
      and every filling in filled.fillings { filling.is_harmless_to(jobs[at], settings) }
  }
}

pub spec fn FilledJob.added(self) -> [Message] {
  @fillings.flat_map(filling => filling.conversion.approved)
}

// Nothing is filled in place of one of the variety's own messages.
pub spec fn FilledJob.only_adds(self) -> Bool {
  every added in @added() {
    every own in @job.conversion.approved { added.key != own.key }
  }
}

// One call works for all of its messages, whether they're its own or were filled in.
pub spec fn FilledJob.follows(self, template: Template) -> Bool {
  @job.conversion.follows(template) and every added in @added() { template.describes(added) }
}

// It's only filled if that was asked for, loses nothing by that, and follows any template.
pub spec fn FilledJob.is_as_asked(self, settings: Settings) -> Bool {
  (settings.fills_varieties or @fillings.size == 0)
    and @only_adds()
    and (settings.template is not some(template)
      or template.options != settings.options
      or @follows(template))
}

spec fn are_fillings_if_asked(
  fillings: [Filling],
  variety: Job,
  jobs: [Job],
  settings: Settings,
) -> Bool {
  if settings.fills_varieties {
    are_fillings_for(fillings, variety, jobs, settings)
  } else {
    fillings.size == 0
  }
}

// There's a filling from each of the variety's fallbacks that's among the jobs, in their order.
spec fn are_fillings_for(
  fillings: [Filling],
  variety: Job,
  jobs: [Job],
  settings: Settings,
) -> Bool {
  opaque
  fallbacks = fallbacks_among(jobs, variety.code)
  fillings.size == fallbacks.size and every at, made in fillings {
    made.is_made_from(variety, fallbacks[..at], fallbacks[at], settings)
  }
}

// Each gap is filled or listed, and nothing else is. It's worded by the fallback's formula, for the
// variety's conditions.
spec fn Filling.is_made_from(
  self,
  variety: Job,
  earlier: [read Job],
  fallback: Job,
  settings: Settings,
) -> Bool {
  opaque
  gaps = gaps_among(variety, earlier, fallback)
  @file_name == fallback.file_name
    and @conversion.is_made_from(gaps, @survey, settings.options, settings.template)
    and if @survey is some(survey) {
      fallback.survey is some(own)
        and survey.formula == own.formula
        and survey.rules == settings.rules.for_code(variety.code)
        and survey.limits == settings.limits
    } else {
      every entry in gaps {
        entry.source_plural is none or entry.forms.all(form => form.size == 0)
      }
    }
}

// It covers up none of the variety's approved translations, and needs no call but the guide's.
spec fn Filling.is_harmless_to(self, variety: Job, settings: Settings) -> Bool {
  (every filled in @conversion.approved { not approves(variety, filled.key) })
    and (settings.template is not some(template)
      or template.options != settings.options
      or @conversion.follows(template))
}

// Each filled message is one that the fallback translates, and that gettext found nowhere earlier.
spec fn Filling.comes_first(self, earlier: [read Job], fallback: Job) -> Bool {
  every filled in @conversion.approved {
    approves(fallback, filled.key) and every tried in earlier { not approves(tried, filled.key) }
  }
}

spec fn gaps_among(variety: Job, earlier: [read Job], fallback: Job) -> [Entry] {
  (fallback.entries else []).filter(entry => {
    fallback.conversion.approved.any(message => message.key == po.key_of(entry))
      and not approves(variety, po.key_of(entry))
      and not earlier.any(tried => approves(tried, po.key_of(entry)))
  })
}

spec fn approves(job: Job, key: [u8]) -> Bool {
  job.entries is some(entries) and po.approves(entries, key)
}
