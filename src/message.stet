// Converts one translated entry into an ICU message, or says why that can't be done faithfully.
import json
import ./icu
import ./plan { TooManyExceptions }
import ./po { Entry }
import ./survey { Survey, pick_for }
import ./syntax { Syntax }
import ./wording { Argument, Placeholder, Unconvertible, Wording }

pub data Options {
  unflagged: Syntax? = none,
  // Never takes a placeholder to be the count.
  separate_count: Bool = false,
}

pub data Unfaithful { reason: Text }

pub fn convert_plain(entry: Entry, options: Options) -> Text {
  syntax = syntax_of(entry, options)
  offered = parse(syntax, entry.source).placeholders()
  check_names(offered)
  icu.write(read_form(entry.forms[0], syntax, offered, integers_in(offered)), :alone)
}

pub fn convert_plural(entry: Entry, source_plural: Str, survey: Survey, options: Options) -> Text {
  check_forms(entry, survey)
  syntax = syntax_of(entry, options)
  singular = parse(syntax, entry.source)
  plural = parse(syntax, source_plural)
  offered = offered_placeholders(singular, plural)
  check_names(offered)
  count = if options.separate_count { none } else { count_argument(singular, plural) }
  selector: Text = if count is some(:named(name)) { name } else { count_name }
  integers = integers_in(offered) + [Argument.named(selector)]

  // A form that no checked count uses stays blank, and no plan refers to it.
  var wordings: List<Text> = List.filled(entry.forms.size, "")
  for pick, _ in survey.groups {
    wording = read_form(entry.forms[pick.form], syntax, offered, integers)
    wordings[pick.form] = icu.write(wording, :in_plural(count))
  }

  matched = plan.make(survey, wordings) catch problem {
    fail Unfaithful { reason: explain(problem, entry, survey) }
  }

  icu.write_plural(selector, matched, wordings)
}

const count_name = "count"

fn check_forms(entry: Entry, survey: Survey) {
  for pick, group in survey.groups {
    state = match entry.forms.get(pick.form) {
      none => "missing"
      some(form) if form.is_empty() => "empty"
      some(_) => continue
    }

    fail Unfaithful { reason: "count {group.first} uses form {pick.form}, which is {state}" }
  }

  if entry.forms[0].is_empty() {
    fail Unfaithful { reason: "form 0 is empty, so gettext ignored the whole translation" }
  }
}

// A position becomes a name such as arg1, which the source text may have given to another value.
fn check_names(offered: [Placeholder]) {
  for placeholder in offered {
    if placeholder.argument is not :position(_) { continue }

    name = placeholder.argument.new_name()
    if offered.any(other => other.argument is :named(taken) and taken == name) {
      fail Unfaithful { reason: "two of its placeholders would both be called {name}" }
    }
  }
}

fn syntax_of(entry: Entry, options: Options) -> Syntax {
  syntax.of(entry, options.unflagged) catch unknown {
    reason = match unknown {
      :unsupported(flag) => "{flag} placeholders aren't supported"
      :conflicting => "its format flags contradict each other"
      :unclear =>
        "it has no format flag, and its placeholders are unclear; add a flag or use --unflagged"
    }

    fail Unfaithful { reason }
  }
}

fn parse(syntax: Syntax, text: Str) -> Wording {
  syntax.parse(text) catch Unconvertible { written } {
    fail Unfaithful { reason: "the placeholder {json.quote(written)} has no equivalent" }
  }
}

// `offered` has the source text's placeholders, whose values are all that the app passes.
// It has to pass `integers` as numbers.
fn read_form(form: Str, syntax: Syntax, offered: [Placeholder], integers: [Argument]) -> Wording {
  wording = parse(syntax, form)
  for used in wording.placeholders() {
    if not offered.any(placeholder => placeholder.agrees_with(used)) {
      fail Unfaithful {
        reason: "{used.argument.new_name()} in {json.quote(form)} matches no placeholder of the source text",
      }
    }

    if used.style is :text
        and not integers.has(used.argument)
        and is_decimal(used.argument, offered) {
      fail Unfaithful {
        reason: "{used.argument.new_name()} in {json.quote(form)} shows a decimal as text, which has no equivalent",
      }
    }
  }

  wording.with_integers(integers)
}

fn integers_in(offered: [Placeholder]) -> List<Argument> {
  offered
    .filter(placeholder => placeholder.style is :integer(_))
    .map(placeholder => placeholder.argument)
}

fn is_decimal(argument: Argument, offered: [Placeholder]) -> Bool {
  offered.any(
    placeholder => placeholder.argument == argument and placeholder.style is :decimal(_, _)
  )
}

// A singular such as "One file in %s" may number its placeholders differently, so the plural's win.
fn offered_placeholders(singular: Wording, plural: Wording) -> List<Placeholder> {
  in_plural = plural.placeholders()
  in_plural + singular.placeholders().filter(own => {
    own.argument is :named(_) or not in_plural.any(other => other.argument == own.argument)
  })
}

// A catalog doesn't say which placeholder shows the count. In doubt this returns none, which is
// always safe: the app then passes the count as an argument of its own.
fn count_argument(singular: Wording, plural: Wording) -> Argument? {
  named_count = Argument.named(count_name)
  if plural.parts.any(part => part.placeholder.argument == named_count) { return named_count }

  [number] = plural.parts.filter(part => part.placeholder.style is :integer(_)) else return none

  // The count is followed by what it counts: "%d file" changes, where "Error in line %d" doesn't.
  is_counting = not singular.parts.has(number) or (singular == plural and plural.parts.size == 1)
  if is_counting { number.placeholder.argument } else { none }
}

fn explain(problem: TooManyExceptions, entry: Entry, survey: Survey) -> Text {
  needed = problem.needed.with_noun("exception", "exceptions")
  "category {problem.category.name} would need {needed} (the limit is {survey.limits.max_exceptions}): "
    + "{old_wording(problem.count, entry, survey)}, but {old_wording(problem.usual_count, entry, survey)}"
}

fn old_wording(count: Size, entry: Entry, survey: Survey) -> Text {
  pick = pick_for(survey.formula, survey.rules, count) else panic("the count was surveyed")
  "count {count} shows {json.quote(entry.forms[pick.form])}"
}
