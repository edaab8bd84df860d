// How ICU reads a message, from its documentation, for claims to use. It reads a byte at a time,
// and only knows part of the syntax. It calls anything else invalid, which can't satisfy a claim.
import ./rules { Category }

// What a message shows: a byte of text, the count, or the argument that's described between braces.
pub spec type Piece = text(u8) | count | argument(List<u8>)

// An apostrophe is `opening` or `closing` until the next byte settles what it means.
pub spec type State = plain | opening | quoted | closing | in_argument(List<u8>) | invalid

pub spec data Reading { state: State, pieces: List<Piece> }

pub spec fn text_pieces(text: [u8]) -> [Piece] { text.map(byte => Piece.text(byte)) }

// Reads a message that has no plural in it, or one branch of a plural.
pub spec fn reading(message: [u8], is_in_plural: Bool) -> Reading {
  byte = message.last() else return Reading { state: :plain, pieces: [] }
  before = reading(message[..message.size - 1], is_in_plural)
  next = step(before.state, byte, is_in_plural)
  Reading { state: next.state, pieces: before.pieces + next.pieces }
}

// The state after one more byte, and the pieces that it adds.
spec fn step(state: State, byte: u8, is_in_plural: Bool) -> Reading {
  is_count = is_in_plural and byte == '#'
  text: List<Piece> = [:text(byte)]
  match state {
    :plain if byte == '\'' => Reading { state: :opening, pieces: [] }
    :quoted if byte == '\'' => Reading { state: :closing, pieces: [] }
    :opening if byte == '\'' => Reading { state: :plain, pieces: text }
    :closing if byte == '\'' => Reading { state: :quoted, pieces: text }
    :opening if byte is '{' | '}' or is_count => Reading { state: :quoted, pieces: text }
    :opening => Reading { state: :plain, pieces: [:text('\''), :text(byte)] }
    :quoted => Reading { state: :quoted, pieces: text }
    :plain | :closing if byte == '{' => Reading { state: :in_argument([]), pieces: [] }
    :plain | :closing if is_count => Reading { state: :plain, pieces: [:count] }
    :plain | :closing if byte != '}' => Reading { state: :plain, pieces: text }
    :in_argument(inside) if byte == '}' => Reading { state: :plain, pieces: [:argument(inside)] }
    :in_argument(inside) if is_argument_byte(byte) => Reading {
      state: :in_argument(inside + [byte]),
      pieces: [],
    }
    else => Reading { state: :invalid, pieces: [] }
  }
}

pub spec fn is_argument_byte(byte: u8) -> Bool { byte is not '{' | '}' | '\'' }

// No quote or brace is left open to swallow what follows.
pub spec fn is_complete(message: [u8], is_in_plural: Bool) -> Bool {
  reading(message, is_in_plural).state is :plain | :closing
}

pub spec fn shows(message: [u8], is_in_plural: Bool, pieces: [Piece]) -> Bool {
  is_complete(message, is_in_plural) and reading(message, is_in_plural).pieces == pieces
}

pub type Selector = exact(Size) | category(Category)

pub spec data Branch { selector: Selector, message: List<u8> }

pub spec type Stage = in_selector(List<u8>) | in_branch(Branch) | ended | invalid

pub spec data Plural { stage: Stage, branches: List<Branch> }

// The branches of a message that's one plural, whose count the app passes by this name.
pub spec fn branches_in(message: [u8], name: [u8]) -> [Branch]? {
  start = "\{" + name + ", plural,"
  if not start.is_prefix_of(message) { return none }

  plural = plural_reading(message[start.size..])
  if plural.stage is :ended
      and plural.branches.any(branch => branch.selector == :category(:other)) {
    plural.branches
  } else {
    none
  }
}

// ICU takes the first branch for the exact count, or else for its category, or else `other`.
pub spec fn branch_for(branches: [Branch], count: Size, category: Category) -> Branch? {
  branches.first_where(branch => branch.selector == :exact(count))
    else branches.first_where(branch => branch.selector == :category(category))
    else branches.first_where(branch => branch.selector == :category(:other))
}

// Reads what follows "plural,".
pub spec fn plural_reading(rest: [u8]) -> Plural {
  byte = rest.last() else return Plural { stage: :in_selector([]), branches: [] }
  before = plural_reading(rest[..rest.size - 1])
  stage: Stage = match before.stage {
    :in_selector(word) if byte == '}' => if word.size == 0 { :ended } else { :invalid }
    :in_selector(word) if byte != '{' => :in_selector(word + [byte])
    :in_selector(word) if selector_in(word) is some(selector) =>
      :in_branch(Branch { selector, message: [] })
    :in_branch(branch) if byte == '}' and is_complete(branch.message, true) => return Plural {
      stage: :in_selector([]),
      branches: before.branches + [branch],
    }
    :in_branch(branch) => :in_branch(Branch { ..branch, message: branch.message + [byte] })
    else => :invalid
  }

  Plural { stage, branches: before.branches }
}

// The word has a space on each side.
pub spec fn selector_in(word: [u8]) -> Selector? {
  if word.size < 3 or word[0] != ' ' or word[word.size - 1] != ' ' { return none }
  if word[1] == '=' {
    return :exact(try Size.of(try parsed_int(word[2..word.size - 1])))
  }

  name = word[1..word.size - 1]
  :category(try Category.all.first_where(category => name == category.name))
}

// Two stretches read as they would apart, unless an apostrophe follows a closing one.
pub proof fn reads_in_turn(first: [u8], second: [u8], is_in_plural: Bool) {
  require reading(first, is_in_plural).state is :plain
    or (reading(first, is_in_plural).state is :closing and second.first() != '\'')
  claim reading(first + second, is_in_plural).pieces
    == reading(first, is_in_plural).pieces + reading(second, is_in_plural).pieces
  claim second.size == 0
    or reading(first + second, is_in_plural).state == reading(second, is_in_plural).state

  if second.size > 0 {
    reads_in_turn(first, second[..second.size - 1], is_in_plural)
  }
}

pub proof fn reads_argument(inside: [u8], is_in_plural: Bool) {
  require every byte in inside { is_argument_byte(byte) }
  claim reading(['{'] + inside, is_in_plural) == Reading { state: :in_argument(inside), pieces: [] }

  if inside.size > 0 { reads_argument(inside[..inside.size - 1], is_in_plural) }
}

// A complete message can't end its branch early, or run on into the next.
pub proof fn reads_branch(earlier: [u8], word: [u8], branch: Branch) {
  require plural_reading(earlier).stage == :in_selector([])
  require selector_in(word) == branch.selector and not word.has('{') and not word.has('}')
  require is_complete(branch.message, true)
  claim plural_reading(earlier + word + ['{'] + branch.message + ['}'])
    == Plural { stage: :in_selector([]), branches: plural_reading(earlier).branches + [branch] }

  reads_word(earlier, word)
  reads_message(earlier + word + ['{'], branch.selector, branch.message)
}

proof fn reads_word(earlier: [u8], word: [u8]) {
  require plural_reading(earlier).stage == :in_selector([])
    and not word.has('{')
    and not word.has('}')
  claim plural_reading(earlier + word)
    == Plural { ..plural_reading(earlier), stage: :in_selector(word) }

  if word.size > 0 { reads_word(earlier, word[..word.size - 1]) }
}

proof fn reads_message(earlier: [u8], selector: Selector, message: [u8]) {
  require plural_reading(earlier).stage == :in_branch(Branch { selector, message: [] })
  require reading(message, true).state is not :invalid
  claim plural_reading(earlier + message)
    == Plural { ..plural_reading(earlier), stage: :in_branch(Branch { selector, message }) }

  if message.size > 0 {
    reads_message(earlier, selector, message[..message.size - 1])
  }
}
