// How ICU reads a message, from its documentation, for claims to use. It reads a byte at a time,
// and only knows part of the syntax. It calls anything else invalid, which can't satisfy a claim.

// What a message shows: a byte of text, the count, or the argument that's described between braces.
pub spec type Piece = text(u8) | count | argument(List<u8>)

// An apostrophe is `opening` or `closing` until the next byte settles what it means.
pub spec type State = plain | opening | quoted | closing | in_argument(List<u8>) | invalid

pub spec data Reading { state: State, pieces: List<Piece> }

pub spec fn text_pieces(text: [u8]) -> [Piece] { text.map(byte => Piece.text(byte)) }

// Reads a message that has no plural in it, or one branch of a plural.
pub spec fn reading(message: [u8], is_in_plural: Bool) -> Reading {
  byte = message.last() else return Reading { state: :plain, pieces: [] }
  before = reading(message[..message.size - 1], is_in_plural)
  next = step(before.state, byte, is_in_plural)
  Reading { state: next.state, pieces: before.pieces + next.pieces }
}

// The state after one more byte, and the pieces that it adds.
spec fn step(state: State, byte: u8, is_in_plural: Bool) -> Reading {
  is_count = is_in_plural and byte == '#'
  text: List<Piece> = [:text(byte)]
  match state {
    :plain if byte == '\'' => Reading { state: :opening, pieces: [] }
    :quoted if byte == '\'' => Reading { state: :closing, pieces: [] }
    :opening if byte == '\'' => Reading { state: :plain, pieces: text }
    :closing if byte == '\'' => Reading { state: :quoted, pieces: text }
    :opening if byte is '{' | '}' or is_count => Reading { state: :quoted, pieces: text }
    :opening => Reading { state: :plain, pieces: [:text('\''), :text(byte)] }
    :quoted => Reading { state: :quoted, pieces: text }
    :plain | :closing if byte == '{' => Reading { state: :in_argument([]), pieces: [] }
    :plain | :closing if is_count => Reading { state: :plain, pieces: [:count] }
    :plain | :closing if byte != '}' => Reading { state: :plain, pieces: text }
    :in_argument(inside) if byte == '}' => Reading { state: :plain, pieces: [:argument(inside)] }
    :in_argument(inside) if is_argument_byte(byte) => Reading {
      state: :in_argument(inside + [byte]),
      pieces: [],
    }
    else => Reading { state: :invalid, pieces: [] }
  }
}

pub spec fn is_argument_byte(byte: u8) -> Bool { byte is not '{' | '}' | '\'' }

// No quote or brace is left open to swallow what follows.
pub spec fn is_complete(message: [u8], is_in_plural: Bool) -> Bool {
  reading(message, is_in_plural).state is :plain | :closing
}

pub spec fn shows(message: [u8], is_in_plural: Bool, pieces: [Piece]) -> Bool {
  is_complete(message, is_in_plural) and reading(message, is_in_plural).pieces == pieces
}

// Two stretches read as they would apart, unless an apostrophe follows a closing one.
pub proof fn reads_in_turn(first: [u8], second: [u8], is_in_plural: Bool) {
  require reading(first, is_in_plural).state is :plain
    or (reading(first, is_in_plural).state is :closing and second.first() != '\'')
  claim reading(first + second, is_in_plural).pieces
    == reading(first, is_in_plural).pieces + reading(second, is_in_plural).pieces
  claim second.size == 0
    or reading(first + second, is_in_plural).state == reading(second, is_in_plural).state

  if second.size > 0 {
    reads_in_turn(first, second[..second.size - 1], is_in_plural)
  }
}

pub proof fn reads_argument(inside: [u8], is_in_plural: Bool) {
  require every byte in inside { is_argument_byte(byte) }
  claim reading(['{'] + inside, is_in_plural) == Reading { state: :in_argument(inside), pieces: [] }

  if inside.size > 0 { reads_argument(inside[..inside.size - 1], is_in_plural) }
}
