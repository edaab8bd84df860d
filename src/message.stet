// Converts one entry into an ICU message, or says why that can't be done faithfully.
part message_call, message_source, message_terms

import json
import ./icu { Place }
import ./icu_model { Piece, branch_for, branches_in, is_complete, shows }
import ./plan { Plan, TooManyExceptions, misfits }
import ./po { Entry }
import ./rules { Category }
import ./survey { Survey, groups_add_up, pick_for }
import ./syntax { Syntax }
import ./wording { Argument, Name, Part, Placeholder, Style, Unconvertible, Wording }

pub data Options {
  unflagged: Syntax? = none,
  // Guesses which placeholder is the count, and writes it as `#`.
  guess_count: Bool = false,
}

pub data Unfaithful { reason: Text }

pub fn convert_plain(entry: Entry, options: Options) -> Text {
  proved require entry.source_plural is none
  claim if succeeds { keeps_plain_wording(result, entry, options) }
  claim if succeeds { answers_every_call(result, entry, options) }
  claim succeeds == is_convertible(entry, none, options)

  source = source_of(entry, options)
  written = write_form(entry.forms[0], source, :alone)
  prove every call: Call {
    if is_call_for(call, entry, options) { answers_to(written, call) }
  } by {
    // The call was made from the same source, which doesn't depend on the forms.
    prove is_call_from(call, source, entry.source_plural is not none)
  }

  written
}

pub fn convert_plural(entry: Entry, survey: Survey, options: Options) -> Text {
  proved require entry.source_plural is not none
  claim if succeeds { keeps_plural_wording(result, entry, survey, options) }
  claim if succeeds { answers_every_call(result, entry, options) }
  claim if fails { not is_convertible(entry, survey, options) }

  // What's written is the plan that was made, so it has no more exceptions than that.
  claim if succeeds {
    any plan.make(used, _) returned made {
      used.limits == survey.limits and any icu.write_plural(_, given, _) returned text {
        identical(given, made) and text == result
      }
    }
  }

  check_forms(entry, survey)
  source = source_of(entry, options)
  wordings = write_forms(entry, source, survey)
  written = icu.write_plural(source.count_name, make_plan(entry, survey, wordings), wordings)
  prove every call: Call {
    if is_call_for(call, entry, options) { answers_to(written, call) }
  } by {
    // The call was made from the same source, which doesn't depend on the forms.
    prove is_call_from(call, source, entry.source_plural is not none)
  }

  written
}

// Converts the entry's source text, which is what gettext shows if there's no translation.
pub fn convert_source(entry: Entry, options: Options) -> Text {
  claim if succeeds { keeps_source_wording(result, entry, options) }
  claim if succeeds { answers_every_call(result, entry, options) }
  claim succeeds == has_convertible_source(entry, options)

  source = source_of(self_translated(entry), options)
  plural = entry.source_plural else return write_form(entry.source, source, :alone)
  icu.write_source_plural(
    source.count_name,
    write_form(entry.source, source, :in_plural(source.count)),
    write_form(plural, source, :in_plural(source.count)),
  )
}

// Some checks of an entry's syntax only look at its forms.
fn self_translated(entry: Entry) -> Entry {
  var forms: List<Text> = [entry.source]
  if entry.source_plural is some(plural) { forms.push(plural) }
  Entry { ..entry, forms }
}

// A form that no checked count uses stays blank, and no plan refers to it.
fn write_forms(entry: Entry, source: Source, survey: Survey) -> List<Text> {
  claim if succeeds {
    result.size == entry.forms.size
      and (every wording in result { is_complete(wording, true) })
      and every pick, _ in survey.groups {
        pick.form < result.size
          and shows_form(
            result[pick.form],
            entry.forms[pick.form],
            source,
            :in_plural(source.count),
          )
      }
  }

  claim succeeds == every pick, _ in survey.groups {
    entry.forms.get(pick.form) is some(form) and is_usable(form, source)
  }

  claim if succeeds { keeps_likeness(entry.forms, result, survey) }
  claim if succeeds {
    every wording in result { keeps_to(wording, source, :in_plural(source.count)) }
  }

  var wordings: List<Text> = List.filled(entry.forms.size, "")
  for pick, _ in survey.groups {
    invariant every done, _ in survey.groups {
      _rest.has(done)
        or (done.form < wordings.size
          and write_form(entry.forms[done.form], source, :in_plural(source.count)) returns text
          and text == wordings[done.form])
    }

    wordings[pick.form] = write_form(entry.forms[pick.form], source, :in_plural(source.count))
  }

  wordings
}

fn make_plan(entry: Entry, survey: Survey, wordings: [Text]) -> Plan {
  proved require keeps_likeness(entry.forms, wordings, survey)

  // No choice of form would keep that category within the limit.
  claim if fails {
    any category: Category {
      every form: Text {
        misfits(survey, entry.forms, category, form) > survey.limits.max_exceptions
      }
    }
  }

  // The reason gives the true number.
  claim if fails Unfaithful(refusal) {
    any problem: TooManyExceptions {
      plan.is_unavoidable(problem, survey, wordings) and names_number(refusal.reason, problem)
    }
  }

  plan.make(survey, wordings) catch problem {
    prove every form: Text {
      problem.needed <= misfits(survey, entry.forms, problem.category, form)
    } by {
      needs_no_more(entry.forms, wordings, survey, problem.category, form, problem.needed)
    }

    fail Unfaithful { reason: explain(problem, entry, survey) }
  }
}

fn check_forms(entry: Entry, survey: Survey) {
  claim succeeds == is_finished(entry, survey)

  for pick, group in survey.groups {
    state = match entry.forms.get(pick.form) {
      none => "missing"
      some(form) if form.is_empty() => "empty"
      some(_) => continue
    }

    fail Unfaithful { reason: "count {group.first} uses form {pick.form}, which is {state}" }
  }

  if entry.forms[0].is_empty() {
    fail Unfaithful { reason: "form 0 is empty, so gettext ignored the whole translation" }
  }
}

fn write_form(form: Str, source: Source, place: Place) -> Text {
  claim if succeeds { shows_form(result, form, source, place) }
  claim if succeeds { keeps_to(result, source, place) }
  claim succeeds == is_usable(form, source)

  var wording = parse(source.syntax, form)
  spec parsed = wording
  for edit part in wording.parts {
    part.placeholder.style = new_style(part.placeholder, form, source)
  }

  written = icu.write(wording, place)
  proof form_keeps_to(written, parsed, wording, source, place)
  written
}

// %s shows 2027 as it is, but ICU's plain placeholder shows "2,027" if it's given a number. So one
// whose value is known to be a number has to say so.
fn new_style(used: Placeholder, form: Str, source: Source) -> Style {
  claim succeeds == is_offered(used, source)
  claim if succeeds { result == as_written(used, source).style }

  if not source.offered.any(offered => offered.agrees_with(used)) {
    fail misuse(used, form, "matches no placeholder of the source text")
  }

  if used.style is not :text | :character { return used.style }

  match source.value_of(used.argument) {
    :text => used.style
    :decimal => fail misuse(used, form, "shows a decimal as text, which has no equivalent")
    :integer | :unrounded if used.style is :character =>
      fail misuse(used, form, "shows a number as a character, which has no equivalent")
    :integer => :integer(false)
    :unrounded => :unrounded(false)
  }
}

fn misuse(used: Placeholder, form: Str, fault: Str) -> Unfaithful {
  Unfaithful { reason: "{used.argument.new_name()} in {json.quote(form)} {fault}" }
}

fn explain(problem: TooManyExceptions, entry: Entry, survey: Survey) -> Text {
  claim names_number(result, problem)

  needed = problem.needed.with_noun("exception", "exceptions")
  "category {problem.category.name} would need {needed} (the limit is {survey.limits.max_exceptions}): "
    + "{old_wording(problem.count, entry, survey)}, but {old_wording(problem.usual_count, entry, survey)}"
}

fn old_wording(count: Size, entry: Entry, survey: Survey) -> Text {
  pick = pick_for(survey.formula, survey.rules, count) else panic("the count was surveyed")
  "count {count} shows {json.quote(entry.forms[pick.form])}"
}
