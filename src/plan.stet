// Matches one message's numbered forms to categories, and adds the exceptions that it needs.
import ./rules { Category }
import ./survey { Group, Pick, Survey, groups_add_up, pick_for }

// Says which of the old forms the new message shows. The fallback stands in for a category that no
// checked count has.
pub data Plan { categories: Map<Category, Choice>, fallback: Size }

pub data Choice { form: Size, exceptions: List<Exception> }
pub data Exception { count: Size, form: Size }

// `count` is one of those that would need an exception. `usual_count` is in the same category, and
// shows the wording that most of it does.
pub data TooManyExceptions { category: Category, needed: Int, count: Size, usual_count: Size }

// The new system takes an exception for the exact count if any category has one, and else the
// wording of the count's own category.
pub spec fn Plan.shows(
  self,
  count: Int,
  category: Category,
  wordings: [Text],
  wording: Text,
) -> Bool {
  (every _, choice in @categories {
    every exception in choice.exceptions {
      if exception.count == count { wordings.get(exception.form) == wording }
    }
  })
    and @categories.get(category) is some(own)
    and (wordings.get(own.form) == wording or own.exceptions.any(each => each.count == count))
}

// `wordings` has the text of each form. Forms with the same text need no exceptions between them.
pub fn make(survey: Survey, wordings: [Text]) -> Plan {
  require every pick, _ in survey.groups { pick.form < wordings.size }

  // Every checked count shows the wording of its old form.
  claim if succeeds {
    every count in 0..survey.limits.max_count + 1 {
      pick_for(survey.formula, survey.rules, count) is some(pick)
        and result.shows(count, pick.category, wordings, wordings[pick.form])
    }
  }

  claim if succeeds {
    every _, choice in result.categories { choice.exceptions.size <= survey.limits.max_exceptions }
  }

  // It only fails if there's no plan within the limit, and then what it reports is true.
  claim if fails TooManyExceptions(problem) { is_demonstrated(problem, survey, wordings) }
  claim if fails TooManyExceptions(problem) { is_unavoidable(problem, survey, wordings) }

  var categories = Map<Category, Choice>()
  for pick, _ in survey.groups {
    invariant every category, choice in categories { fits(choice, category, survey, wordings) }
    invariant every done, _ in survey.groups { _rest.has(done) or categories.has(done.category) }

    if not categories.has(pick.category) {
      categories[pick.category] = choose(survey, wordings, pick.category)
    }
  }

  Plan { categories, fallback: most_used(survey, wordings, none).form }
}

// Both counts are checked ones in that category, and the old catalog words them differently.
pub spec fn is_demonstrated(problem: TooManyExceptions, survey: Survey, wordings: [Text]) -> Bool {
  problem.needed > survey.limits.max_exceptions
    and problem.count <= survey.limits.max_count
    and problem.usual_count <= survey.limits.max_count
    and pick_for(survey.formula, survey.rules, problem.count) is some(odd)
    and pick_for(survey.formula, survey.rules, problem.usual_count) is some(usual)
    and odd.category == problem.category
    and usual.category == problem.category
    and wordings.get(odd.form) != wordings.get(usual.form)
}

// How many checked counts in the category the old catalog doesn't show with this wording.
pub spec fn misfits(survey: Survey, wordings: [Text], category: Category, wording: Text) -> Int {
  survey.count_where(pick => pick.category == category and wordings.get(pick.form) != wording)
}

// The number is the true one for the usual count's wording, and no wording would need fewer.
pub spec fn is_unavoidable(problem: TooManyExceptions, survey: Survey, wordings: [Text]) -> Bool {
  pick_for(survey.formula, survey.rules, problem.usual_count) is some(usual)
    and wordings.get(usual.form) is some(usual_wording)
    and problem.needed == misfits(survey, wordings, problem.category, usual_wording)
    and every wording: Text {
      problem.needed <= misfits(survey, wordings, problem.category, wording)
    }
}

spec fn is_true(exception: Exception, survey: Survey) -> Bool {
  pick_for(survey.formula, survey.rules, exception.count) is some(pick)
    and pick.form == exception.form
}

spec fn has_all(exceptions: [Exception], counts: [Size]) -> Bool {
  every count in counts { exceptions.any(each => each.count == count) }
}

// Each of the category's groups has the chosen wording, or else is listed whole as exceptions.
spec fn fits(choice: Choice, category: Category, survey: Survey, wordings: [Text]) -> Bool {
  choice.exceptions.size <= survey.limits.max_exceptions
    and (every exception in choice.exceptions { is_true(exception, survey) })
    and every pick, group in survey.groups {
      if pick.category == category and wordings.get(pick.form) != wordings.get(choice.form) {
        group.size <= survey.limits.max_exceptions and has_all(choice.exceptions, group.counts)
      }
    }
}

fn choose(survey: Survey, wordings: [Text], category: Category) -> Choice {
  proved require every pick, _ in survey.groups { pick.form < wordings.size }
  claim if succeeds { fits(result, category, survey, wordings) }
  claim if fails TooManyExceptions(problem) { is_demonstrated(problem, survey, wordings) }
  claim if fails TooManyExceptions(problem) { is_unavoidable(problem, survey, wordings) }

  usual = most_used(survey, wordings, category)
  var exceptions = List<Exception>(), needed = 0, largest: Pick? = none
  spec entries = survey.groups.entry_list()
  spec var passed = 0
  for pick, group in survey.groups {
    invariant 0 <= passed <= entries.size and passed == entries.size - _rest.size()
    invariant needed == size_without(entries[..passed], wordings, category, wordings[usual.form])
    invariant exceptions.size <= needed and (largest is not none or needed == 0)
    invariant every exception in exceptions { is_true(exception, survey) }
    invariant if largest is some(odd) {
      survey.groups.has(odd)
        and odd.category == category
        and wordings.get(odd.form) != wordings.get(usual.form)
    }

    invariant every done, listed in survey.groups {
      if not _rest.has(done)
          and done.category == category
          and wordings.get(done.form) != wordings.get(usual.form) {
        listed.size <= needed and has_all(exceptions, listed.counts)
      }
    }

    spec passed += 1
    if pick.category != category or wordings[pick.form] == wordings[usual.form] { continue }

    needed += group.size
    add_exceptions(edit exceptions, group.counts, pick.form)
    if largest is not some(other) or group.size > survey.groups[other].size { largest = pick }
  }

  prove every wording: Text { needed <= misfits(survey, wordings, category, wording) } by {
    misfits_by_group(survey, wordings, category, wording)
    misfits_by_group(survey, wordings, category, wordings[usual.form])
  }

  proof misfits_by_group(survey, wordings, category, wordings[usual.form])

  if largest is some(odd) and needed > survey.limits.max_exceptions {
    fail TooManyExceptions {
      category,
      needed,
      count: survey.groups[odd].first,
      usual_count: survey.groups[usual].first,
    }
  }

  Choice { form: usual.form, exceptions }
}

fn add_exceptions(edit exceptions: List<Exception>, counts: [Size], form: Size) {
  claim exceptions == old exceptions + counts.map(count => Exception { count, form })
  claim has_all(exceptions, counts)

  exceptions += counts.map(count => Exception { count, form })
}

// Finds the wording that most counts show, in one category or in all, since that leaves the fewest
// exceptions. A tie goes to the highest count, which is the best guide to those beyond the range.
fn most_used(survey: Survey, wordings: [Text], category: Category?) -> Pick {
  proved require every pick, _ in survey.groups { pick.form < wordings.size }
  claim survey.groups.has(result) and (category is none or category == result.category)
  claim every wording: Text {
    size_with(survey.groups.entry_list(), wordings, category, wording)
      <= size_with(survey.groups.entry_list(), wordings, category, wordings[result.form])
  }

  picks = survey.groups.keys().filter(pick => category is none or category == pick.category)
  var totals = Map<Text, Int>()
  spec entries = survey.groups.entry_list()
  spec var passed = 0
  for pick, group in survey.groups {
    invariant 0 <= passed <= entries.size and passed == entries.size - _rest.size()
    invariant every wording: Text {
      (totals.get(wording) else 0) == size_with(entries[..passed], wordings, category, wording)
    }

    invariant every wording, _ in totals { picks.any(each => wordings.get(each.form) == wording) }

    spec passed += 1
    if category is none or category == pick.category {
      totals.get_or_insert(wordings[pick.form], 0) += group.size
    }
  }

  picks.max_by(pick => (totals[wordings[pick.form]], survey.groups[pick].last))
    else panic("only categories that have a count are matched")
}

// The total size of the category's groups that have this wording, and of those that don't.
spec fn size_with(
  entries: [MapEntry<Pick, Group>],
  wordings: [Text],
  category: Category?,
  wording: Text,
) -> Int {
  entries.sum(
    entry => if (category is none or category == entry.key.category)
        and wordings.get(entry.key.form) == wording {
      entry.value.size
    } else {
      0
    }
  )
}

spec fn size_without(
  entries: [MapEntry<Pick, Group>],
  wordings: [Text],
  category: Category,
  wording: Text,
) -> Int {
  entries.sum(
    entry => if category == entry.key.category and wordings.get(entry.key.form) != wording {
      entry.value.size
    } else {
      0
    }
  )
}

proof fn misfits_by_group(survey: Survey, wordings: [Text], category: Category, wording: Text) {
  claim misfits(survey, wordings, category, wording)
    == size_without(survey.groups.entry_list(), wordings, category, wording)
  claim misfits(survey, wordings, category, wording)
      + size_with(survey.groups.entry_list(), wordings, category, wording)
    == survey.groups.entry_list()
      .sum(entry => if category == entry.key.category { entry.value.size } else { 0 })

  groups_add_up(survey, pick => pick.category == category and wordings.get(pick.form) != wording)
}
