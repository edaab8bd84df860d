// Writes the new catalogs' messages, in ICU MessageFormat.
import ./plan { Plan }
import ./rules { Category }
import ./wording { Argument, Placeholder, Wording }

// Where a wording goes. In a plural message, the placeholder that shows the count becomes `#`.
pub type Place = alone | in_plural(count: Argument?)

pub fn write(wording: Wording, place: Place) -> Text {
  var written = write_text(wording.start, place)
  for part in wording.parts {
    written += write_placeholder(part.placeholder, place)
    written += write_text(part.text, place)
  }

  written
}

// `wordings` has each old form, already written for its place in a plural message.
pub fn write_plural(selector: Str, plan: Plan, wordings: [Text]) -> Text {
  var written = "\{{selector}, plural,"
  exceptions = plan.categories.values().flat_map(choice => choice.exceptions)
  for exception in exceptions.sorted_by(exception => exception.count) {
    written += " ={exception.count} \{{wordings[exception.form]}}"
  }

  for category in Category.all {
    if plan.categories.get(category) is some(choice) {
      written += " {category.name} \{{wordings[choice.form]}}"
    } else if category == :other {
      written += " other \{{wordings[plan.fallback]}}"  // ICU requires it.
    }
  }

  written + "}"
}

// A printf number has no thousands separators unless it asks for them, while an ICU number does.
fn write_placeholder(placeholder: Placeholder, place: Place) -> Text {
  if place is :in_plural(count)
      and count == placeholder.argument
      and placeholder.style is not :decimal(_, _) {
    return "#"
  }

  name = placeholder.argument.new_name()
  match placeholder.style {
    :text => "\{{name}}"
    :integer(true) => "\{{name}, number, integer}"
    :integer(false) => "\{{name}, number, ::group-off}"
    :decimal(places, is_grouped) => {
      precision = if places == 0 { "precision-integer" } else { "." + "0".repeat(places) }
      grouping = if is_grouped { "" } else { " group-off" }
      "\{{name}, number, ::{precision}{grouping}}"
    }
  }
}

fn write_text(text: Str, place: Place) -> Text {
  quote(text, place is :in_plural(_)).into_text()
    else panic("quoting only adds ASCII between characters")
}

// One pair of apostrophes has to cover a whole run of special characters and apostrophes, since two
// pairs side by side would show an extra apostrophe.
fn quote(text: [u8], is_in_plural: Bool) -> List<u8> {
  // ICU shows exactly the text, and no quote is left open to swallow what follows.
  claim reading(result, is_in_plural).shown == text
  claim reading(result, is_in_plural).state is :plain | :closing

  var quoted = List<u8>(), is_quoting = false
  for at, byte in text {
    // So far, ICU shows the same text, and agrees on whether a quote is open.
    invariant reading(quoted, is_in_plural).shown == text[..at]
    invariant reading(quoted, is_in_plural).state
      == if is_quoting { State.quoted } else { State.plain }

    is_special = byte is '{' | '}' or (byte == '#' and is_in_plural)
    if byte == '\'' {
      quoted.push('\'')
    } else if is_special != is_quoting {
      quoted.push('\'')
      is_quoting = is_special
    }

    quoted.push(byte)
  }

  if is_quoting { quoted.push('\'') }
  quoted
}

// How ICU reads literal text, from its documentation. An apostrophe is `opening` or `closing` until
// the next byte settles what it means, and `syntax` means that some of the text wasn't taken as
// text.
type State = plain | opening | quoted | closing | syntax

spec data Reading { state: State, shown: List<u8> }

spec fn reading(message: [u8], is_in_plural: Bool) -> Reading {
  byte = message.last() else return Reading { state: :plain, shown: [] }
  before = reading(message[..message.size - 1], is_in_plural)
  is_syntax = byte == '{' or byte == '}' or (is_in_plural and byte == '#')
  shown = before.shown + [byte]
  match before.state {
    :plain if byte == '\'' => Reading { state: :opening, shown: before.shown }
    :quoted if byte == '\'' => Reading { state: :closing, shown: before.shown }
    :opening if byte == '\'' => Reading { state: :plain, shown }
    :closing if byte == '\'' => Reading { state: :quoted, shown }
    :opening if is_syntax => Reading { state: :quoted, shown }
    :opening => Reading { state: :plain, shown: before.shown + ['\'', byte] }
    :quoted => Reading { state: :quoted, shown }
    :plain | :closing => Reading { state: if is_syntax { :syntax } else { :plain }, shown }
    :syntax => before
  }
}
