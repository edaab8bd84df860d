// The old catalogs' way to pick a form: gettext's Plural-Forms header, which holds a C expression
// of the count n.
import scan

pub type Formula { pub readonly form_count: Int, expression: Expression }

// Why a Plural-Forms header can't be read.
pub data Invalid { reason: Text }

// A run of operators is one `chain`, applied from left to right, so that only nesting makes the
// tree deep.
type Expression =
  | count
  | number(u64)
  | negation(Expression)
  | chain(Expression, List<Step>)
  | choice(Expression, Expression, Expression)

type Step { operator: Operator, operand: Expression }

// A symbol comes before any shorter one that it begins with.
table Operator | symbol: Str | precedence: Int {
  either       | "||"        | 1
  both         | "&&"        | 2
  equal        | "=="        | 3
  unequal      | "!="        | 3
  at_most      | "<="        | 4
  at_least     | ">="        | 4
  less         | "<"         | 4
  greater      | ">"         | 4
  plus         | "+"         | 5
  minus        | "-"         | 5
  times        | "*"         | 6
  quotient     | "/"         | 6
  remainder    | "%"         | 6
}

// This keeps a hostile formula from overflowing the stack. Real ones stay far below it.
const max_nesting = 1000

const digits = ascii_set("0123456789")

// What gettext uses for a catalog with no Plural-Forms header.
pub const default_header = "nplurals=2; plural=n != 1;"

// Reads a header's value, such as "nplurals=2; plural=n != 1;".
pub fn parse(header: Str) -> Formula {
  form_count = setting(header, "nplurals").to_int() else 0
  if form_count < 1 { fail Invalid { reason: "nplurals must be a number above 0" } }

  text = setting(header, "plural")
  expression = parse_whole(text) catch e {
    fail match e {
      scan.ParseError(error) => Invalid {
        reason: "{error.message} at column {error.column} of the formula",
      }
      TooDeep(_) => Invalid { reason: "the formula is nested too deeply" }
    }
  }

  Formula { form_count, expression }
}

// C's gettext takes the first "nplurals=" and "plural=" anywhere in a catalog's header. Returns
// none if it can't read them, and so uses the default.
pub fn found_by_c(header: Str) -> Formula? {
  var after_name = scan.new(try header.cut_text("nplurals=").1)
  form_count = after_name.eat_word(digits)
  expression = (try header.cut_text("plural=").1).cut('\n').0.cut(';').0
  if expression.has('\r') { return none }

  parse("nplurals={form_count}; plural={expression}") catch Invalid(_) { return none }
}

// Returns none if the formula divides by zero, or picks a form beyond nplurals.
pub fn Formula.form_for(self, count: Size) -> Size? {
  form = try Size.of(try @expression.value(u64(count)))
  if form < @form_count { form } else { none }
}

fn setting(header: Str, name: Str) -> Str {
  for part in header.split(';') {
    if part.cut('=') is (key, some(value)) and key.trim() == name { return value.trim() }
  }

  fail Invalid { reason: "expected {name}=" }
}

fn parse_whole(text: Str) -> Expression {
  var input = scan.new(text)
  expression = parse_choice(edit input)
  input.expect_end()
  expression
}

fn parse_choice(edit input: scan.Scanner) -> Expression {
  max_depth max_nesting

  condition = parse_chain(edit input, 1)
  if not input.eat_token("?") { return condition }

  when_true = parse_choice(edit input)
  input.expect_token(":")
  :choice(condition, when_true, parse_choice(edit input))
}

fn parse_chain(edit input: scan.Scanner, lowest_precedence: Int) -> Expression {
  max_depth max_nesting

  first = parse_operand(edit input)
  var steps = List<Step>()
  while eat_operator(edit input, lowest_precedence) is some(operator) {
    steps.push(Step { operator, operand: parse_chain(edit input, operator.precedence + 1) })
  }

  if steps.is_empty() { first } else { :chain(first, steps) }
}

fn eat_operator(edit input: scan.Scanner, lowest_precedence: Int) -> Operator? {
  for operator in Operator.all {
    if operator.precedence >= lowest_precedence and input.eat_token(operator.symbol) {
      return operator
    }
  }

  none
}

fn parse_operand(edit input: scan.Scanner) -> Expression {
  max_depth max_nesting

  if input.eat_token("n") { return :count }
  if input.eat_token("!") { return :negation(parse_operand(edit input)) }
  if input.eat_token("(") {
    inner = parse_choice(edit input)
    input.expect_token(")")
    return inner
  }

  start = input.offset()
  :number(input.eat_word(digits).to_u64() else fail input.error_at(start, "expected n or a number"))
}

// Returns none for a division by zero. As in C, an operand that isn't needed isn't evaluated.
fn Expression.value(self, count: u64) -> u64? {
  match self {
    :count => count
    :number(number) => number
    :negation(inner) => truth((try inner.value(count)) == 0)
    :choice(condition, when_true, when_false) => {
      if (try condition.value(count)) != 0 {
        when_true.value(count)
      } else {
        when_false.value(count)
      }
    }
    :chain(first, steps) => {
      var left = try first.value(count)
      for step in steps {
        left = match step.operator {
          :either if left != 0 => 1
          :both if left == 0 => 0
          else => try step.operator.apply(left, try step.operand.value(count))
        }
      }

      left
    }
  }
}

// gettext computes in C's unsigned long, which wraps.
fn Operator.apply(self, left: u64, right: u64) -> u64? {
  match self {
    :either => truth(left != 0 or right != 0)
    :both => truth(left != 0 and right != 0)
    :equal => truth(left == right)
    :unequal => truth(left != right)
    :at_most => truth(left <= right)
    :at_least => truth(left >= right)
    :less => truth(left < right)
    :greater => truth(left > right)
    :plus => left +% right
    :minus => left -% right
    :times => left *% right
    :quotient => if right == 0 { none } else { left / right }
    :remainder => if right == 0 { none } else { left % right }
  }
}

fn truth(holds: Bool) -> u64 {
  if holds { 1 } else { 0 }
}
