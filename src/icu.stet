// Writes the new catalogs' messages, in ICU MessageFormat.
import ./icu_model {
  Branch, Piece, Plural, Selector, State, branch_for, branches_in, is_argument_byte, is_complete,
  plural_reading, reading, selector_in, shows, text_pieces,
}
import ./plan { Exception, Plan }
import ./rules { Category }
import ./wording { Argument, Part, Placeholder, Style, Wording }

// Where a wording goes. In a plural message, the placeholder that shows the count becomes `#`.
pub type Place = alone | in_plural(count: Argument?)

// What a wording should show: each byte of its text, and each placeholder where it stands.
pub spec fn pieces_of(wording: Wording, place: Place) -> [Piece] {
  text_pieces(wording.start) + pieces_of_parts(wording.parts, place)
}

spec fn pieces_of_parts(parts: [Part], place: Place) -> [Piece] {
  parts.flat_map(part => [piece_of(part.placeholder, place)] + text_pieces(part.text))
}

spec fn piece_of(placeholder: Placeholder, place: Place) -> Piece {
  if place == :in_plural(placeholder.argument) and placeholder.style is :text | :integer(_) {
    return :count
  }

  name: [u8] = match placeholder.argument {
    :position(position) => "arg" + signed_decimal(position)
    :named(own) => own
  }

  :argument(name + spelling_of(placeholder.style))
}

spec fn spelling_of(style: Style) -> [u8] {
  match style {
    :text => []
    :integer(true) => ", number, integer"
    :integer(false) => ", number, ::group-off"
    :decimal(0, true) => ", number, ::precision-integer"
    :decimal(0, false) => ", number, ::precision-integer group-off"
    :decimal(places, true) => ", number, ::." + repeated_byte('0', places)
    :decimal(places, false) => ", number, ::." + repeated_byte('0', places) + " group-off"
  }
}

pub fn write(wording: Wording, place: Place) -> Text {
  // ICU shows exactly the wording's text and placeholders, in order.
  claim shows(result, place is :in_plural(_), pieces_of(wording, place))

  spec is_in_plural = place is :in_plural(_)
  var written = write_text(wording.start, place)
  for at, part in wording.parts {
    invariant shows(
      written,
      is_in_plural,
      text_pieces(wording.start) + pieces_of_parts(wording.parts[..at], place),
    )

    placeholder = write_placeholder(part.placeholder, place)
    proof icu_model.reads_in_turn(written, placeholder, is_in_plural)
    written += placeholder

    text = write_text(part.text, place)
    proof icu_model.reads_in_turn(written, text, is_in_plural)
    written += text
  }

  written
}

// `wordings` has each old form, already written for its place in a plural message.
pub fn write_plural(count_name: Str, plan: Plan, wordings: [Text]) -> Text {
  proved require every wording in wordings { is_complete(wording, true) }

  // ICU reads it as one plural, and takes the wording that the plan has for each count.
  claim branches_in(result, count_name) is some(branches)
    and every count: Size, category: Category, wording: Text {
      if plan.shows(count, category, wordings, wording) {
        branch_for(branches, count, category) is some(branch) and branch.message == wording
      }
    }

  // Each of the plan's exceptions and categories is there, and nothing else is but `other`.
  claim branches_in(result, count_name) == branches_for(cases_of(plan), wordings)

  cases = cases_of(plan)
  var written = "\{{count_name}, plural,"
  spec start = written
  spec var rest: [u8] = []
  for at, case in cases {
    invariant written == start + rest
    invariant plural_reading(rest)
      == Plural { stage: :in_selector([]), branches: branches_for(cases[..at], wordings) }

    word = write_selector(case.selector)
    message = wordings[case.form]
    proof icu_model.reads_branch(rest, word, Branch { selector: case.selector, message })
    spec rest = rest + word + ['{'] + message + ['}']
    written += "{word}\{{message}}"
  }

  prove cases.has(Case {
    selector: :category(:other),
    form: plan.categories.get(:other)?.form else plan.fallback,
  })

  prove branches_in(written + "}", count_name) == branches_for(cases, wordings)
  prove every count: Size, category: Category, wording: Text {
    if plan.shows(count, category, wordings, wording) {
      branch_for(branches_for(cases, wordings), count, category) is some(branch)
        and branch.message == wording
    }
  } by {
    takes_planned_branch(cases, plan, wordings, count, category, wording)
  }

  written + "}"
}

// A branch that has yet to be written.
data Case { selector: Selector, form: Size }

spec fn branches_for(cases: [Case], wordings: [Text]) -> [Branch] {
  cases.map(case => Branch { selector: case.selector, message: wordings.get(case.form) else "" })
}

// The exceptions come first, and then the categories, each in order.
fn cases_of(plan: Plan) -> List<Case> {
  claim every case: Case { result.has(case) == is_planned(case, plan) }

  exception_cases(plan) + category_cases(plan)
}

fn exception_cases(plan: Plan) -> List<Case> {
  claim every case in result { case.selector is :exact(_) and is_planned(case, plan) }
  claim every _, choice in plan.categories {
    every exception in choice.exceptions {
      result.has(Case { selector: :exact(exception.count), form: exception.form })
    }
  }

  exceptions = plan.categories.values().flat_map(choice => choice.exceptions)
  exceptions
    .sorted_by(exception => exception.count)
    .map(exception => Case { selector: :exact(exception.count), form: exception.form })
}

fn category_cases(plan: Plan) -> List<Case> {
  claim every case: Case {
    result.has(case) == (case.selector is :category(_) and is_planned(case, plan))
  }

  var cases = List<Case>()
  for at, category in Category.all {
    invariant every case: Case {
      cases.has(case)
        == (case.selector is :category(done) and Int(done) < at and is_planned(case, plan))
    }

    if plan.categories.get(category) is some(choice) {
      cases.push(Case { selector: :category(category), form: choice.form })
    } else if category == :other {
      cases.push(Case { selector: :category(category), form: plan.fallback })  // ICU requires it.
    }
  }

  cases
}

proof fn takes_planned_branch(
  cases: [Case],
  plan: Plan,
  wordings: [Text],
  count: Size,
  category: Category,
  wording: Text,
) {
  require every case: Case { cases.has(case) == is_planned(case, plan) }
  require plan.shows(count, category, wordings, wording)
  claim branch_for(branches_for(cases, wordings), count, category) is some(branch)
    and branch.message == wording

  branches = branches_for(cases, wordings)
  if branches.find_where(branch => branch.selector == :exact(count)) is some(at) {
    prove is_planned(cases[at], plan)
  } else if plan.categories.get(category) is some(own) {
    prove every exception in own.exceptions {
      cases.has(Case { selector: :exact(exception.count), form: exception.form })
    }

    prove wordings.get(own.form) == wording
    prove cases.has(Case { selector: :category(category), form: own.form })
    if branches.find_where(branch => branch.selector == :category(category)) is some(at) {
      prove is_planned(cases[at], plan)
    }
  }
}

spec fn is_planned(case: Case, plan: Plan) -> Bool {
  match case.selector {
    :exact(count) => any _, choice in plan.categories {
      choice.exceptions.has(Exception { count, form: case.form })
    }
    :category(category) if plan.categories.get(category) is some(choice) => case.form == choice.form
    :category(category) => category == :other and case.form == plan.fallback
  }
}

fn write_selector(selector: Selector) -> Text {
  claim selector_in(result) == selector and not result.has('{') and not result.has('}')

  match selector {
    :exact(count) => " ={count} "
    :category(category) => " {category.name} "
  }
}

// A printf number has no thousands separators unless it asks for them, while an ICU number does.
fn write_placeholder(placeholder: Placeholder, place: Place) -> Text {
  claim shows(result, place is :in_plural(_), [piece_of(placeholder, place)])

  // It can stand between any two stretches of text.
  claim result.get(0) != '\'' and reading(result, place is :in_plural(_)).state is :plain

  if place is :in_plural(count)
      and count == placeholder.argument
      and placeholder.style is not :decimal(_, _) {
    return "#"
  }

  name = placeholder.argument.new_name()
  style = write_style(placeholder.style)
  proof icu_model.reads_argument(name + style, place is :in_plural(_))
  "\{{name}{style}}"
}

fn write_style(style: Style) -> Text {
  claim result == spelling_of(style)
  claim every byte in result.bytes { is_argument_byte(byte) }

  match style {
    :text => ""
    :integer(true) => ", number, integer"
    :integer(false) => ", number, ::group-off"
    :decimal(places, is_grouped) => {
      precision = if places == 0 { "precision-integer" } else { "." + "0".repeat(places) }
      grouping = if is_grouped { "" } else { " group-off" }
      ", number, ::{precision}{grouping}"
    }
  }
}

fn write_text(text: Str, place: Place) -> Text {
  claim shows(result, place is :in_plural(_), text_pieces(text))

  quote(text, place is :in_plural(_)).into_text()
    else panic("quoting only adds ASCII between characters")
}

// One pair of apostrophes has to cover a whole run of special characters and apostrophes, since two
// pairs side by side would show an extra apostrophe.
fn quote(text: [u8], is_in_plural: Bool) -> List<u8> {
  // ICU shows exactly the text, and no quote is left open to swallow what follows.
  claim shows(result, is_in_plural, text_pieces(text))

  var quoted = List<u8>(), is_quoting = false
  for at, byte in text {
    // So far, ICU shows the same text, and agrees on whether a quote is open.
    invariant reading(quoted, is_in_plural).pieces == text_pieces(text[..at])
    invariant reading(quoted, is_in_plural).state
      == if is_quoting { State.quoted } else { State.plain }

    is_special = byte is '{' | '}' or (byte == '#' and is_in_plural)
    if byte == '\'' {
      quoted.push('\'')
    } else if is_special != is_quoting {
      quoted.push('\'')
      is_quoting = is_special
    }

    quoted.push(byte)
  }

  if is_quoting { quoted.push('\'') }
  quoted
}
