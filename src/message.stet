// Converts one translated entry into an ICU message, or says why that can't be done faithfully.
import json
import ./icu { Place }
import ./icu_model { branch_for, branches_in, is_complete, shows }
import ./plan { Plan, TooManyExceptions }
import ./po { Entry }
import ./survey { Survey, pick_for }
import ./syntax { Syntax }
import ./wording { Argument, Name, Placeholder, Unconvertible, Wording }

pub data Options {
  unflagged: Syntax? = none,
  // Never takes a placeholder to be the count.
  separate_count: Bool = false,
}

pub data Unfaithful { reason: Text }

// What an entry's flags and source text say about its translations.
pub data Source {
  syntax: Syntax,
  // The source text's placeholders, whose values are all that the app passes.
  offered: List<Placeholder>,
  // The app has to pass these as numbers.
  integers: List<Argument>,
  // The placeholder that shows a plural message's count, and the name that the count is passed by.
  count: Argument?,
  count_name: Text,
}

// ICU shows the translation's own text and placeholders.
pub spec fn keeps_plain_wording(text: Text, entry: Entry, options: Options) -> Bool {
  source_of(entry, options) returns source
    and entry.forms.get(0) is some(form)
    and shows_form(text, form, source, :alone)
}

// At every checked count, ICU takes a branch that shows the form that the old formula picks.
pub spec fn keeps_plural_wording(
  text: Text,
  entry: Entry,
  survey: Survey,
  options: Options,
) -> Bool {
  source_of(entry, options) returns source
    and branches_in(text, source.count_name) is some(branches)
    and every count in 0..survey.limits.max_count + 1 {
      pick_for(survey.formula, survey.rules, count) is some(pick)
        and entry.forms.get(pick.form) is some(form)
        and branch_for(branches, count, pick.category) is some(branch)
        and shows_form(branch.message, form, source, :in_plural(source.count))
    }
}

spec fn shows_form(message: [u8], form: Text, source: Source, place: Place) -> Bool {
  source.syntax.parse(form) returns parsed
    and parsed.with_integers(source.integers) returns _
    and shows(
      message,
      place is :in_plural(_),
      icu.pieces_of(parsed.with_integers(source.integers), place),
    )
}

pub fn convert_plain(entry: Entry, options: Options) -> Text {
  claim if succeeds { keeps_plain_wording(result, entry, options) }

  write_form(entry.forms[0], source_of(entry, options), :alone)
}

pub fn convert_plural(entry: Entry, survey: Survey, options: Options) -> Text {
  claim if succeeds { keeps_plural_wording(result, entry, survey, options) }

  check_forms(entry, survey)
  source = source_of(entry, options)
  wordings = write_forms(entry, source, survey)
  icu.write_plural(source.count_name, make_plan(entry, survey, wordings), wordings)
}

// A form that no checked count uses stays blank, and no plan refers to it.
fn write_forms(entry: Entry, source: Source, survey: Survey) -> List<Text> {
  claim if succeeds {
    result.size == entry.forms.size
      and (every wording in result { is_complete(wording, true) })
      and every pick, _ in survey.groups {
        pick.form < result.size
          and shows_form(
            result[pick.form],
            entry.forms[pick.form],
            source,
            :in_plural(source.count),
          )
      }
  }

  var wordings: List<Text> = List.filled(entry.forms.size, "")
  for pick, _ in survey.groups {
    wordings[pick.form] = write_form(entry.forms[pick.form], source, :in_plural(source.count))
  }

  wordings
}

fn make_plan(entry: Entry, survey: Survey, wordings: [Text]) -> Plan {
  plan.make(survey, wordings) catch problem {
    fail Unfaithful { reason: explain(problem, entry, survey) }
  }
}

pub fn source_of(entry: Entry, options: Options) -> Source {
  syntax = syntax_of(entry, options)
  singular = parse(syntax, entry.source)
  plural = if entry.source_plural is some(text) { parse(syntax, text) } else { Wording {} }
  offered = offered_placeholders(singular, plural)
  check_names(offered)

  count = if options.separate_count { none } else { count_argument(singular, plural) }
  count_name: Name = if count is some(:named(name)) { name } else { usual_count_name }
  var integers = integers_in(offered)
  if entry.source_plural is not none { integers.push(:named(count_name)) }

  Source { syntax, offered, integers, count, count_name }
}

const usual_count_name = "count"

fn check_forms(entry: Entry, survey: Survey) {
  for pick, group in survey.groups {
    state = match entry.forms.get(pick.form) {
      none => "missing"
      some(form) if form.is_empty() => "empty"
      some(_) => continue
    }

    fail Unfaithful { reason: "count {group.first} uses form {pick.form}, which is {state}" }
  }

  if entry.forms[0].is_empty() {
    fail Unfaithful { reason: "form 0 is empty, so gettext ignored the whole translation" }
  }
}

// A position becomes a name such as arg1, which the source text may have given to another value.
fn check_names(offered: [Placeholder]) {
  for placeholder in offered {
    if placeholder.argument is not :position(_) { continue }

    name = placeholder.argument.new_name()
    if offered.any(other => other.argument is :named(taken) and taken == name) {
      fail Unfaithful { reason: "two of its placeholders would both be called {name}" }
    }
  }
}

fn syntax_of(entry: Entry, options: Options) -> Syntax {
  syntax.of(entry, options.unflagged) catch unknown {
    reason = match unknown {
      :unsupported(flag) => "{flag} placeholders aren't supported"
      :conflicting => "its format flags contradict each other"
      :unclear =>
        "it has no format flag, and its placeholders are unclear; add a flag or use --unflagged"
    }

    fail Unfaithful { reason }
  }
}

fn parse(syntax: Syntax, text: Str) -> Wording {
  syntax.parse(text) catch Unconvertible { written } {
    fail Unfaithful { reason: "the placeholder {json.quote(written)} has no equivalent" }
  }
}

fn write_form(form: Str, source: Source, place: Place) -> Text {
  claim if succeeds { shows_form(result, form, source, place) }

  wording = parse(source.syntax, form)
  for used in wording.placeholders() {
    if not source.offered.any(placeholder => placeholder.agrees_with(used)) {
      fail Unfaithful {
        reason: "{used.argument.new_name()} in {json.quote(form)} matches no placeholder of the source text",
      }
    }

    if used.style is :text
        and not source.integers.has(used.argument)
        and is_decimal(used.argument, source.offered) {
      fail Unfaithful {
        reason: "{used.argument.new_name()} in {json.quote(form)} shows a decimal as text, which has no equivalent",
      }
    }
  }

  icu.write(wording.with_integers(source.integers), place)
}

fn integers_in(offered: [Placeholder]) -> List<Argument> {
  offered
    .filter(placeholder => placeholder.style is :integer(_))
    .map(placeholder => placeholder.argument)
}

fn is_decimal(argument: Argument, offered: [Placeholder]) -> Bool {
  offered.any(
    placeholder => placeholder.argument == argument and placeholder.style is :decimal(_, _)
  )
}

// A singular such as "One file in %s" may number its placeholders differently, so the plural's win.
fn offered_placeholders(singular: Wording, plural: Wording) -> List<Placeholder> {
  in_plural = plural.placeholders()
  in_plural + singular.placeholders().filter(own => {
    own.argument is :named(_) or not in_plural.any(other => other.argument == own.argument)
  })
}

// A catalog doesn't say which placeholder shows the count. In doubt this returns none, which is
// always safe: the app then passes the count as an argument of its own.
fn count_argument(singular: Wording, plural: Wording) -> Argument? {
  named_count = Argument.named(usual_count_name)
  if plural.parts.any(part => part.placeholder.argument == named_count) { return named_count }

  [number] = plural.parts.filter(part => part.placeholder.style is :integer(_)) else return none

  // The count is followed by what it counts: "%d file" changes, where "Error in line %d" doesn't.
  is_counting = not singular.parts.has(number) or (singular == plural and plural.parts.size == 1)
  if is_counting { number.placeholder.argument } else { none }
}

fn explain(problem: TooManyExceptions, entry: Entry, survey: Survey) -> Text {
  needed = problem.needed.with_noun("exception", "exceptions")
  "category {problem.category.name} would need {needed} (the limit is {survey.limits.max_exceptions}): "
    + "{old_wording(problem.count, entry, survey)}, but {old_wording(problem.usual_count, entry, survey)}"
}

fn old_wording(count: Size, entry: Entry, survey: Survey) -> Text {
  pick = pick_for(survey.formula, survey.rules, count) else panic("the count was surveyed")
  "count {count} shows {json.quote(entry.forms[pick.form])}"
}
