// Writes a plan, or a pair of source texts, as a plural message.
part of icu

// `wordings` has each old form, already written for its place in a plural message.
pub fn write_plural(count_name: Str, plan: Plan, wordings: [Text]) -> Text {
  proved require every wording in wordings { is_complete(wording, true) }

  // ICU reads it as one plural, and takes the wording that the plan has for each count.
  claim branches_in(result, count_name) is some(branches)
    and every count: Size, category: Category, wording: Text {
      if plan.shows(count, category, wordings, wording) {
        branch_for(branches, count, category) is some(branch) and branch.message == wording
      }
    }

  // Each of the plan's exceptions and categories is there, and nothing else is but `other`.
  claim branches_in(result, count_name) == branches_for(cases_of(plan), wordings)

  // So no branch has anything but one of the wordings.
  claim branches_in(result, count_name) is some(branches) and every branch in branches {
    branch.message.size == 0 or any wording in wordings { branch.message == wording }
  }

  cases = cases_of(plan)
  prove cases.has(Case {
    selector: :category(:other),
    form: plan.categories.get(:other)?.form else plan.fallback,
  })

  prove every count: Size, category: Category, wording: Text {
    if plan.shows(count, category, wordings, wording) {
      branch_for(branches_for(cases, wordings), count, category) is some(branch)
        and branch.message == wording
    }
  } by {
    takes_planned_branch(cases, plan, wordings, count, category, wording)
  }

  write_cases(count_name, cases, wordings)
}

// With no translation, gettext shows the singular for just the count 1, whatever the language.
pub fn write_source_plural(count_name: Str, singular: Str, plural: Str) -> Text {
  proved require is_complete(singular, true) and is_complete(plural, true)
  claim branches_in(result, count_name) == [
    Branch { selector: :exact(1), message: singular },
    Branch { selector: :category(:other), message: plural },
  ]

  cases = [Case { selector: :exact(1), form: 0 }, Case { selector: :category(:other), form: 1 }]
  wordings: List<Text> = [singular, plural]
  write_cases(count_name, cases, wordings)
}

fn write_cases(count_name: Str, cases: [Case], wordings: [Text]) -> Text {
  proved require every wording in wordings { is_complete(wording, true) }
  proved require any case in cases { case.selector == :category(:other) }
  claim branches_in(result, count_name) == branches_for(cases, wordings)

  var written = "\{{count_name}, plural,"
  spec start = written
  spec var rest: [u8] = []
  for at, case in cases {
    invariant written == start + rest
    invariant plural_reading(rest)
      == Plural { stage: :in_selector([]), branches: branches_for(cases[..at], wordings) }

    word = write_selector(case.selector)
    message = wordings[case.form]
    proof icu_model.reads_branch(rest, word, Branch { selector: case.selector, message })
    spec rest = rest + word + ['{'] + message + ['}']
    written += "{word}\{{message}}"
  }

  written + "}"
}

// A branch that has yet to be written.
data Case { selector: Selector, form: Size }

// The exceptions come first, and then the categories, each in order.
fn cases_of(plan: Plan) -> List<Case> {
  claim every case: Case { result.has(case) == is_planned(case, plan) }

  exception_cases(plan) + category_cases(plan)
}

fn exception_cases(plan: Plan) -> List<Case> {
  claim every case in result { case.selector is :exact(_) and is_planned(case, plan) }
  claim every _, choice in plan.categories {
    every exception in choice.exceptions {
      result.has(Case { selector: :exact(exception.count), form: exception.form })
    }
  }

  exceptions = plan.categories.values().flat_map(choice => choice.exceptions)
  exceptions
    .sorted_by(exception => exception.count)
    .map(exception => Case { selector: :exact(exception.count), form: exception.form })
}

fn category_cases(plan: Plan) -> List<Case> {
  claim every case: Case {
    result.has(case) == (case.selector is :category(_) and is_planned(case, plan))
  }

  var cases = List<Case>()
  for at, category in Category.all {
    invariant every case: Case {
      cases.has(case)
        == (case.selector is :category(done) and Int(done) < at and is_planned(case, plan))
    }

    if plan.categories.get(category) is some(choice) {
      cases.push(Case { selector: :category(category), form: choice.form })
    } else if category == :other {
      cases.push(Case { selector: :category(category), form: plan.fallback })  // ICU requires it.
    }
  }

  cases
}

fn write_selector(selector: Selector) -> Text {
  claim selector_in(result) == selector and not result.has('{') and not result.has('}')

  match selector {
    :exact(count) => " ={count} "
    :category(category) => " {category.name} "
  }
}

spec fn is_planned(case: Case, plan: Plan) -> Bool {
  match case.selector {
    :exact(count) => any _, choice in plan.categories {
      choice.exceptions.has(Exception { count, form: case.form })
    }
    :category(category) if plan.categories.get(category) is some(choice) => case.form == choice.form
    :category(category) => category == :other and case.form == plan.fallback
  }
}

spec fn branches_for(cases: [Case], wordings: [Text]) -> [Branch] {
  cases.map(case => Branch { selector: case.selector, message: wordings.get(case.form) else "" })
}

proof fn takes_planned_branch(
  cases: [Case],
  plan: Plan,
  wordings: [Text],
  count: Size,
  category: Category,
  wording: Text,
) {
  require every case: Case { cases.has(case) == is_planned(case, plan) }
  require plan.shows(count, category, wordings, wording)
  claim branch_for(branches_for(cases, wordings), count, category) is some(branch)
    and branch.message == wording

  if plan.categories.get(category) is some(own) {
    prove every exception in own.exceptions {
      cases.has(Case { selector: :exact(exception.count), form: exception.form })
    }

    prove cases.has(Case { selector: :category(category), form: own.form })
  }
}
