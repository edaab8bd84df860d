// A category's condition in CLDR's plural rule syntax, such as "v = 0 and i % 10 = 2..4".
import scan

// Holds if all the relations of any one alternative do.
pub type Condition { alternatives: List<List<Relation>> }

type Relation { operand: Operand, modulus: Modulus?, is_negated: Bool, ranges: List<Range> }
type Modulus = Int where it > 0
type Range { low: Int, high: Int }

// For a whole count, n and i are the count itself. CLDR's other operands describe its decimals or
// its exponent, and are all zero.
type Operand = count | zero

const letters = ascii_set_where(c => c is 'a'..='z')
const digits = ascii_set("0123456789")

// Removes the "@integer 1, 21" and "@decimal 1.5" examples that follow CLDR's own conditions.
pub fn without_samples(text: Str) -> Str { text.cut('@').0 }

pub fn parse(text: Str) -> Condition {
  var input = scan.new(without_samples(text)), alternatives = List<List<Relation>>()
  loop {
    var relations: List<Relation> = [parse_relation(edit input)]
    while input.eat_keyword("and", letters) { relations.push(parse_relation(edit input)) }
    alternatives.push(relations)
    if not input.eat_keyword("or", letters) { break }
  }

  input.expect_end()
  Condition { alternatives }
}

pub fn Condition.holds(self, count: Size) -> Bool {
  @alternatives.any(relations => relations.all(relation => relation.holds(count)))
}

fn Relation.holds(self, count: Size) -> Bool {
  operand = match @operand {
    :count => count
    :zero => 0
  }

  value = if @modulus is some(modulus) { operand % modulus } else { operand }
  @ranges.any(range => range.low <= value <= range.high) != @is_negated
}

fn parse_relation(edit input: scan.Scanner) -> Relation {
  operand = parse_operand(edit input)
  var modulus: Modulus? = none
  if input.eat_token("%") or input.eat_keyword("mod", letters) {
    modulus = Modulus.of(parse_number(edit input)) else fail input.error("can't divide by zero")
  }

  is_negated = parse_comparison(edit input)
  var ranges: List<Range> = [parse_range(edit input)]
  while input.eat_token(",") { ranges.push(parse_range(edit input)) }

  Relation { operand, modulus, is_negated, ranges }
}

fn parse_operand(edit input: scan.Scanner) -> Operand {
  _ = input.skip_to_token()
  start = input.offset()
  match input.eat_while(letters) {
    "n" | "i" => :count
    "v" | "w" | "f" | "t" | "c" | "e" => :zero
    else => fail input.error_at(start, "expected one of n, i, v, w, f, t, c and e")
  }
}

// Returns whether the comparison is negated. The words are CLDR's older spellings, which all mean
// the same for whole numbers.
fn parse_comparison(edit input: scan.Scanner) -> Bool {
  if input.eat_token("=") { return false }
  if input.eat_token("!=") { return true }
  if input.eat_keyword("is", letters) { return input.eat_keyword("not", letters) }

  is_negated = input.eat_keyword("not", letters)
  if input.eat_keyword("in", letters) or input.eat_keyword("within", letters) { return is_negated }

  fail input.error("expected = or !=")
}

fn parse_range(edit input: scan.Scanner) -> Range {
  low = parse_number(edit input)
  high = if input.eat_token("..") { parse_number(edit input) } else { low }
  if high < low { fail input.error("the range ends before it starts") }

  Range { low, high }
}

fn parse_number(edit input: scan.Scanner) -> Int {
  _ = input.skip_to_token()
  start = input.offset()
  input.eat_while(digits).to_int() else fail input.error_at(start, "expected a number")
}
