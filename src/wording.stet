// A translation's text and placeholders, in neither system's syntax.

pub type Argument = position(Position) | named(Name)

pub type Position = Int where it >= 1
pub type Name = Text where it.size > 0 and it.bytes.all(byte => name_bytes.has(byte))

pub type Style =
  | text
  | character  // Given a number, it shows the character with that code.
  | integer(is_grouped: Bool)
  | unrounded(is_grouped: Bool)  // It may be a fraction, and shows all of its decimals.
  | decimal(places: Places, is_grouped: Bool)

// ICU's limit.
pub type Places = Int where 0 <= it <= 999

pub data Placeholder { argument: Argument, style: Style }

// A placeholder, and the text between it and the next.
pub data Part { placeholder: Placeholder, text: Text }

pub data Wording { start: Text = "", parts: List<Part> = [] }

// A placeholder that's malformed, or that the new system has no equivalent for.
pub data Unconvertible { written: Text }

pub fn Wording.add_text(edit self, text: Str) {
  if edit @parts.last() is some(part) { part.text.add(text) } else { @start.add(text) }
}

pub fn Wording.add_placeholder(edit self, take argument: Argument, style: Style) {
  @parts.push(Part { placeholder: Placeholder { argument, style }, text: "" })
}

pub fn Wording.placeholders(self) -> List<Placeholder> { @parts.map(part => part.placeholder) }

// Whether both show the same value as the same type, though perhaps with another precision.
pub fn Placeholder.agrees_with(self, other: Placeholder) -> Bool {
  @argument == other.argument
    and (@style, other.style) is (:text | :character, :text | :character)
      | (:integer(_) | :unrounded(_), :integer(_) | :unrounded(_))
      | (:decimal(_, _), :decimal(_, _))
}

pub fn Argument.new_name(self) -> Text {
  match self {
    :position(position) => "arg{position}"
    :named(name) => name
  }
}

pub const name_bytes = ascii_set_where(c => c is 'a'..='z' | 'A'..='Z' | '0'..='9' | '_')

// Returns none for a name that ICU would refuse, or take for a number.
pub fn Argument.of_name(name: Str) -> Argument? {
  if (try name.get(0)).is_digit() { return none }
  :named(try Name.of(name))
}

// Reads a precision such as ".2".
pub fn parse_precision(text: Str) -> Places? {
  Places.of(try (try text.strip_prefix(".")).parse_digits(10))
}
