// Writes the new catalogs' messages, in ICU MessageFormat.
part icu_plural

import ./icu_model {
  Branch, Piece, Plural, Selector, State, branch_for, branches_in, is_argument_byte, is_complete,
  plural_reading, reading, selector_in, shows, text_pieces,
}
import ./plan { Exception, Plan }
import ./rules { Category }
import ./wording { Argument, Part, Placeholder, Style, Wording }

// Where a wording goes. In a plural message, the placeholder that shows the count becomes `#`.
pub type Place = alone | in_plural(count: Argument?)

pub fn Place.has_as_count(self, placeholder: Placeholder) -> Bool {
  self is :in_plural(count)
    and count == placeholder.argument
    and placeholder.style is not :decimal(_, _)
}

// What a wording should show: each byte of its text, and each placeholder where it stands.
pub spec fn pieces_of(wording: Wording, place: Place) -> [Piece] {
  text_pieces(wording.start) + pieces_of_parts(wording.parts, place)
}

spec fn pieces_of_parts(parts: [Part], place: Place) -> [Piece] {
  parts.flat_map(part => [piece_of(part.placeholder, place)] + text_pieces(part.text))
}

pub spec fn piece_of(placeholder: Placeholder, place: Place) -> Piece {
  if place == :in_plural(placeholder.argument)
      and placeholder.style is :text | :character | :integer(_) | :unrounded(_) {
    return :count
  }

  :argument(name_of(placeholder.argument) + spelling_of(placeholder.style))
}

pub spec fn name_of(argument: Argument) -> [u8] {
  match argument {
    :position(position) => "arg" + signed_decimal(position)
    :named(own) => own
  }
}

spec fn spelling_of(style: Style) -> [u8] {
  match style {
    :text | :character => []
    :integer(true) | :unrounded(true) => ", number, ::precision-unlimited"
    :integer(false) => ", number, ::group-off"
    :unrounded(false) => ", number, ::precision-unlimited group-off"
    :decimal(0, true) => ", number, ::precision-integer"
    :decimal(0, false) => ", number, ::precision-integer group-off"
    :decimal(places, true) => ", number, ::." + repeated_byte('0', places)
    :decimal(places, false) => ", number, ::." + repeated_byte('0', places) + " group-off"
  }
}

pub fn write(wording: Wording, place: Place) -> Text {
  // ICU shows exactly the wording's text and placeholders, in order.
  claim shows(result, place is :in_plural(_), pieces_of(wording, place))

  spec is_in_plural = place is :in_plural(_)
  var written = write_text(wording.start, place)
  for at, part in wording.parts {
    invariant shows(
      written,
      is_in_plural,
      text_pieces(wording.start) + pieces_of_parts(wording.parts[..at], place),
    )

    placeholder = write_placeholder(part.placeholder, place)
    proof icu_model.reads_in_turn(written, placeholder, is_in_plural)
    written += placeholder

    text = write_text(part.text, place)
    proof icu_model.reads_in_turn(written, text, is_in_plural)
    written += text
  }

  written
}

// A printf number has no thousands separators unless it asks for them, while an ICU number does.
fn write_placeholder(placeholder: Placeholder, place: Place) -> Text {
  claim shows(result, place is :in_plural(_), [piece_of(placeholder, place)])

  // It can stand between any two stretches of text.
  claim result.get(0) != '\'' and reading(result, place is :in_plural(_)).state is :plain

  if place.has_as_count(placeholder) { return "#" }

  name = placeholder.argument.new_name()
  style = write_style(placeholder.style)
  proof icu_model.reads_argument(name + style, place is :in_plural(_))
  "\{{name}{style}}"
}

fn write_style(style: Style) -> Text {
  claim result == spelling_of(style)
  claim every byte in result.bytes { is_argument_byte(byte) }

  match style {
    :text | :character => ""
    :integer(true) | :unrounded(true) => ", number, ::precision-unlimited"
    :integer(false) => ", number, ::group-off"
    :unrounded(false) => ", number, ::precision-unlimited group-off"
    :decimal(places, is_grouped) => {
      precision = if places == 0 { "precision-integer" } else { "." + "0".repeat(places) }
      grouping = if is_grouped { "" } else { " group-off" }
      ", number, ::{precision}{grouping}"
    }
  }
}

fn write_text(text: Str, place: Place) -> Text {
  claim shows(result, place is :in_plural(_), text_pieces(text))

  quote(text, place is :in_plural(_)).into_text()
    else panic("quoting only adds ASCII between characters")
}

// One pair of apostrophes has to cover a whole run of special characters and apostrophes, since two
// pairs side by side would show an extra apostrophe.
fn quote(text: [u8], is_in_plural: Bool) -> List<u8> {
  // ICU shows exactly the text, and no quote is left open to swallow what follows.
  claim shows(result, is_in_plural, text_pieces(text))

  var quoted = List<u8>(), is_quoting = false
  for at, byte in text {
    // So far, ICU shows the same text, and agrees on whether a quote is open.
    invariant reading(quoted, is_in_plural).pieces == text_pieces(text[..at])
    invariant reading(quoted, is_in_plural).state
      == if is_quoting { State.quoted } else { State.plain }

    is_special = byte is '{' | '}' or (byte == '#' and is_in_plural)
    if byte == '\'' {
      quoted.push('\'')
    } else if is_special != is_quoting {
      quoted.push('\'')
      is_quoting = is_special
    }

    quoted.push(byte)
  }

  if is_quoting { quoted.push('\'') }
  quoted
}
