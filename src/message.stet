// Converts one translated entry into an ICU message, or says why that can't be done faithfully.
import json
import ./icu { Place }
import ./icu_model { branch_for, branches_in, is_complete, shows }
import ./plan { Plan, TooManyExceptions, misfits }
import ./po { Entry }
import ./rules { Category }
import ./survey { Survey, groups_add_up, pick_for }
import ./syntax { Syntax }
import ./wording { Argument, Name, Placeholder, Style, Unconvertible, Wording }

pub data Options {
  unflagged: Syntax? = none,
  // Never takes a placeholder to be the count.
  separate_count: Bool = false,
}

pub data Unfaithful { reason: Text }

// What an entry's flags and source text say about its translations.
pub data Source {
  syntax: Syntax,
  // The source text's placeholders, whose values are all that the app passes.
  offered: List<Placeholder>,
  // The app has to pass these as numbers.
  integers: List<Argument>,
  // The placeholder that shows a plural message's count, and the name that the count is passed by.
  count: Argument?,
  count_name: Name,
}

// ICU shows the translation's own text and placeholders.
pub spec fn keeps_plain_wording(text: Text, entry: Entry, options: Options) -> Bool {
  source_of(entry, options) returns source
    and entry.forms.get(0) is some(form)
    and shows_form(text, form, source, :alone)
}

// At every checked count, ICU takes a branch that shows the form that the old formula picks.
pub spec fn keeps_plural_wording(
  text: Text,
  entry: Entry,
  survey: Survey,
  options: Options,
) -> Bool {
  source_of(entry, options) returns source
    and branches_in(text, source.count_name) is some(branches)
    and every count in 0..survey.limits.max_count + 1 {
      pick_for(survey.formula, survey.rules, count) is some(pick)
        and entry.forms.get(pick.form) is some(form)
        and branch_for(branches, count, pick.category) is some(branch)
        and shows_form(branch.message, form, source, :in_plural(source.count))
    }
}

spec fn shows_form(message: [u8], form: Text, source: Source, place: Place) -> Bool {
  source.syntax.parse(form) returns parsed
    and parsed.with_integers(source.integers) returns _
    and shows(
      message,
      place is :in_plural(_),
      icu.pieces_of(parsed.with_integers(source.integers), place),
    )
}

// There's no reason to leave the entry out. `survey` is only used for a plural one.
pub spec fn is_convertible(entry: Entry, survey: Survey?, options: Options) -> Bool {
  source_of(entry, options) returns source
    and if entry.source_plural is none {
      entry.forms.get(0) is some(form) and is_usable(form, source)
    } else {
      survey is some(surveyed)
        and is_finished(entry, surveyed)
        and (every pick, _ in surveyed.groups { is_usable(entry.forms[pick.form], source) })
        and every category: Category {
          any form: Text {
            misfits(surveyed, entry.forms, category, form) <= surveyed.limits.max_exceptions
          }
        }
    }
}

spec fn is_finished(entry: Entry, survey: Survey) -> Bool {
  entry.forms.get(0) is some(first) and first.size > 0 and every pick, _ in survey.groups {
    entry.forms.get(pick.form) is some(form) and form.size > 0
  }
}

// Each placeholder is one of the source text's, and none shows a decimal as text.
spec fn is_usable(form: Text, source: Source) -> Bool {
  source.syntax.parse(form) returns wording and every part in wording.parts {
    used = part.placeholder
    (any offered in source.offered {
      offered.argument == used.argument and kind_of(offered.style) == kind_of(used.style)
    })
      and (used.style is not :text
        or source.integers.has(used.argument)
        or every offered in source.offered {
          offered.argument != used.argument or offered.style is not :decimal(_, _)
        })
  }
}

spec fn kind_of(style: Style) -> Style {
  match style {
    :text => :text
    :integer(_) => :integer(false)
    :decimal(_, _) => :decimal(0, false)
  }
}

pub fn convert_plain(entry: Entry, options: Options) -> Text {
  proved require entry.source_plural is none
  claim if succeeds { keeps_plain_wording(result, entry, options) }
  claim succeeds == is_convertible(entry, none, options)

  write_form(entry.forms[0], source_of(entry, options), :alone)
}

pub fn convert_plural(entry: Entry, survey: Survey, options: Options) -> Text {
  proved require entry.source_plural is not none
  claim if succeeds { keeps_plural_wording(result, entry, survey, options) }
  claim if fails { not is_convertible(entry, survey, options) }

  check_forms(entry, survey)
  source = source_of(entry, options)
  wordings = write_forms(entry, source, survey)
  icu.write_plural(source.count_name, make_plan(entry, survey, wordings), wordings)
}

// A form that no checked count uses stays blank, and no plan refers to it.
fn write_forms(entry: Entry, source: Source, survey: Survey) -> List<Text> {
  claim if succeeds {
    result.size == entry.forms.size
      and (every wording in result { is_complete(wording, true) })
      and every pick, _ in survey.groups {
        pick.form < result.size
          and shows_form(
            result[pick.form],
            entry.forms[pick.form],
            source,
            :in_plural(source.count),
          )
      }
  }

  claim succeeds == every pick, _ in survey.groups {
    entry.forms.get(pick.form) is some(form) and is_usable(form, source)
  }

  claim if succeeds { keeps_likeness(entry.forms, result, survey) }

  var wordings: List<Text> = List.filled(entry.forms.size, "")
  for pick, _ in survey.groups {
    invariant wordings.size == entry.forms.size
    invariant every wording in wordings { is_complete(wording, true) }
    invariant every done, _ in survey.groups {
      _rest.has(done)
        or (done.form < wordings.size
          and write_form(entry.forms[done.form], source, :in_plural(source.count)) returns text
          and text == wordings[done.form])
    }

    wordings[pick.form] = write_form(entry.forms[pick.form], source, :in_plural(source.count))
  }

  wordings
}

// Forms that were the same are still the same.
spec fn keeps_likeness(forms: [Text], wordings: [Text], survey: Survey) -> Bool {
  every one, _ in survey.groups {
    every other, _ in survey.groups {
      if forms.get(one.form) == forms.get(other.form) {
        wordings.get(one.form) == wordings.get(other.form)
      }
    }
  }
}

proof fn needs_no_more(
  forms: [Text],
  wordings: [Text],
  survey: Survey,
  category: Category,
  form: Text,
  least: Int,
) {
  require keeps_likeness(forms, wordings, survey)
  require every pick, _ in survey.groups { pick.form < wordings.size }
  require every wording: Text { least <= misfits(survey, wordings, category, wording) }
  claim least <= misfits(survey, forms, category, form)

  entries = survey.groups.entry_list()
  wording = if entries.first_where(entry => forms.get(entry.key.form) == form) is some(found) {
    wordings[found.key.form]
  } else {
    form
  }

  prove least <= misfits(survey, wordings, category, wording)
  groups_add_up(survey, pick => pick.category == category and wordings.get(pick.form) != wording)
  groups_add_up(survey, pick => pick.category == category and forms.get(pick.form) != form)
}

fn make_plan(entry: Entry, survey: Survey, wordings: [Text]) -> Plan {
  proved require keeps_likeness(entry.forms, wordings, survey)

  // No choice of form would keep that category within the limit.
  claim if fails {
    any category: Category {
      every form: Text {
        misfits(survey, entry.forms, category, form) > survey.limits.max_exceptions
      }
    }
  }

  // The reason gives the true number.
  claim if fails Unfaithful(refusal) {
    any problem: TooManyExceptions {
      plan.is_unavoidable(problem, survey, wordings) and names_number(refusal.reason, problem)
    }
  }

  plan.make(survey, wordings) catch problem {
    prove every form: Text {
      problem.needed <= misfits(survey, entry.forms, problem.category, form)
    } by {
      needs_no_more(entry.forms, wordings, survey, problem.category, form, problem.needed)
    }

    fail Unfaithful { reason: explain(problem, entry, survey) }
  }
}

pub fn source_of(entry: Entry, options: Options) -> Source {
  claim if succeeds { result.syntax == syntax.of(entry, options.unflagged) }
  claim if succeeds { has_distinct_names(result.offered) }
  claim if succeeds and options.separate_count { result.count is none }

  // It offers all of the plural source text's placeholders, or a plain one's, and invents none.
  claim if succeeds {
    result.syntax.parse(entry.source) returns own
      and result.syntax.parse(entry.source_plural else entry.source) returns other
      and (every part in other.parts { result.offered.has(part.placeholder) })
      and every offered in result.offered {
        (own.parts + other.parts).any(part => part.placeholder == offered)
      }
  }

  // The integers are those that the source text shows as such, and the count.
  claim if succeeds {
    every argument: Argument {
      result.integers.has(argument)
        == (result.offered.any(
          offered => offered.argument == argument and offered.style is :integer(_)
        ) or (entry.source_plural is not none and argument == :named(result.count_name)))
    }
  }

  // It's only refused if its syntax is unknown, a source text can't be read, or two names clash.
  claim if syntax.of(entry, options.unflagged) returns known
      and known.parse(entry.source) returns own
      and known.parse(entry.source_plural else entry.source) returns other
      and has_distinct_names(
        own.parts.map(part => part.placeholder) + other.parts.map(part => part.placeholder)
      ) {
    succeeds
  }

  syntax = syntax_of(entry, options)
  singular = parse(syntax, entry.source)
  plural = if entry.source_plural is some(text) { parse(syntax, text) } else { Wording {} }
  offered = offered_placeholders(singular, plural)
  check_names(offered)

  count = if options.separate_count { none } else { count_argument(singular, plural) }
  count_name: Name = if count is some(:named(name)) { name } else { usual_count_name }
  var integers = integers_in(offered)
  if entry.source_plural is not none { integers.push(:named(count_name)) }

  Source { syntax, offered, integers, count, count_name }
}

const usual_count_name = "count"

fn check_forms(entry: Entry, survey: Survey) {
  claim succeeds == is_finished(entry, survey)

  for pick, group in survey.groups {
    state = match entry.forms.get(pick.form) {
      none => "missing"
      some(form) if form.is_empty() => "empty"
      some(_) => continue
    }

    fail Unfaithful { reason: "count {group.first} uses form {pick.form}, which is {state}" }
  }

  if entry.forms[0].is_empty() {
    fail Unfaithful { reason: "form 0 is empty, so gettext ignored the whole translation" }
  }
}

spec fn has_distinct_names(placeholders: [Placeholder]) -> Bool {
  every one in placeholders {
    every other in placeholders {
      if one.argument is :position(position) and other.argument is :named(name) {
        name != "arg" + signed_decimal(position)
      }
    }
  }
}

// A position becomes a name such as arg1, which the source text may have given to another value.
fn check_names(offered: [Placeholder]) {
  claim succeeds == has_distinct_names(offered)

  for placeholder in offered {
    if placeholder.argument is not :position(_) { continue }

    name = placeholder.argument.new_name()
    if offered.any(other => other.argument is :named(taken) and taken == name) {
      fail Unfaithful { reason: "two of its placeholders would both be called {name}" }
    }
  }
}

fn syntax_of(entry: Entry, options: Options) -> Syntax {
  syntax.of(entry, options.unflagged) catch unknown {
    reason = match unknown {
      :unsupported(flag) => "{flag} placeholders aren't supported"
      :conflicting => "its format flags contradict each other"
      :unclear =>
        "it has no format flag, and its placeholders are unclear; add a flag or use --unflagged"
    }

    fail Unfaithful { reason }
  }
}

fn parse(syntax: Syntax, text: Str) -> Wording {
  syntax.parse(text) catch Unconvertible { written } {
    fail Unfaithful { reason: "the placeholder {json.quote(written)} has no equivalent" }
  }
}

fn write_form(form: Str, source: Source, place: Place) -> Text {
  claim if succeeds { shows_form(result, form, source, place) }
  claim succeeds == is_usable(form, source)

  wording = parse(source.syntax, form)
  for used in wording.placeholders() {
    if not source.offered.any(placeholder => placeholder.agrees_with(used)) {
      fail Unfaithful {
        reason: "{used.argument.new_name()} in {json.quote(form)} matches no placeholder of the source text",
      }
    }

    if used.style is :text
        and not source.integers.has(used.argument)
        and is_decimal(used.argument, source.offered) {
      fail Unfaithful {
        reason: "{used.argument.new_name()} in {json.quote(form)} shows a decimal as text, which has no equivalent",
      }
    }
  }

  icu.write(wording.with_integers(source.integers), place)
}

fn integers_in(offered: [Placeholder]) -> List<Argument> {
  offered
    .filter(placeholder => placeholder.style is :integer(_))
    .map(placeholder => placeholder.argument)
}

fn is_decimal(argument: Argument, offered: [Placeholder]) -> Bool {
  offered.any(
    placeholder => placeholder.argument == argument and placeholder.style is :decimal(_, _)
  )
}

// A singular such as "One file in %s" may number its placeholders differently, so the plural's win.
fn offered_placeholders(singular: Wording, plural: Wording) -> List<Placeholder> {
  in_plural = plural.placeholders()
  in_plural + singular.placeholders().filter(own => {
    own.argument is :named(_) or not in_plural.any(other => other.argument == own.argument)
  })
}

// A catalog doesn't say which placeholder shows the count. In doubt this returns none, which is
// always safe: the app then passes the count as an argument of its own.
fn count_argument(singular: Wording, plural: Wording) -> Argument? {
  named_count = Argument.named(usual_count_name)
  if plural.parts.any(part => part.placeholder.argument == named_count) { return named_count }

  [number] = plural.parts.filter(part => part.placeholder.style is :integer(_)) else return none

  // The count is followed by what it counts: "%d file" changes, where "Error in line %d" doesn't.
  is_counting = not singular.parts.has(number) or (singular == plural and plural.parts.size == 1)
  if is_counting { number.placeholder.argument } else { none }
}

spec fn names_number(reason: [u8], problem: TooManyExceptions) -> Bool {
  (
    "category "
      + problem.category.name
      + " would need "
      + decimal_with_commas(problem.needed)
      + " exception"
  ).is_prefix_of(reason)
}

fn explain(problem: TooManyExceptions, entry: Entry, survey: Survey) -> Text {
  claim names_number(result, problem)

  needed = problem.needed.with_noun("exception", "exceptions")
  "category {problem.category.name} would need {needed} (the limit is {survey.limits.max_exceptions}): "
    + "{old_wording(problem.count, entry, survey)}, but {old_wording(problem.usual_count, entry, survey)}"
}

fn old_wording(count: Size, entry: Entry, survey: Survey) -> Text {
  pick = pick_for(survey.formula, survey.rules, count) else panic("the count was surveyed")
  "count {count} shows {json.quote(entry.forms[pick.form])}"
}
