fn form(expression: Str, count: Size) -> Size? {
  parse("nplurals=100; plural={expression};").form_for(count)
}

test "the Russian formula picks Russian forms" {
  russian = "n%10==1 && n%100!=11 ? 0 : n%10>=2 && n%10<=4 && (n%100<10 || n%100>=20) ? 1 : 2"
  expect form(russian, each(1, 21, 101, 1001)) == 0
  expect form(russian, each(2, 4, 22, 104)) == 1
  expect form(russian, each(0, 5, 11, 12, 14, 111)) == 2
}

test "operators have C's precedence and grouping" {
  expect form("2 + 3 * 4", 0) == 14
  expect form("2 * 3 + 4 * 5 - 1", 0) == 25
  expect form("20 - 5 - 3", 0) == 12
  expect form("40 / 4 / 2", 0) == 5
  expect form("7 % 4 * 2", 0) == 6
  expect form("1 || 0 && 0", 0) == 1
  expect form("0 && 1 || 5", 0) == 1
  expect form("2 == 1 < 2", 0) == 0
  expect form("3 > 2 > 1", 0) == 0
  expect form("!n + 1", 0) == 2
  expect form("!!n", 7) == 1
  expect form("n ? n > 1 ? 5 : 6 : 7", 1) == 6
}

test "comparisons are right at their edges" {
  count = each(4, 5, 6)
  size = Size(count)
  expect form("n < 5", size) == if count == 4 { 1 } else { 0 }
  expect form("n <= 5", size) == if count == 6 { 0 } else { 1 }
  expect form("n > 5", size) == if count == 6 { 1 } else { 0 }
  expect form("n >= 5", size) == if count == 4 { 0 } else { 1 }
}

test "arithmetic is unsigned, so nothing is below zero" {
  expect form("n - 2 < 3", 1) == 0
  expect form("n - 2 < 3", 2) == 1
}

test "there's no form after a division by zero, or beyond nplurals" {
  expect form(each("1 / n", "1 % n", "100", "n - 1"), 0) is none
  expect form(each("n == 0 || 1 / n", "!(n && 1 / n)", "n ? 1 / n : 1"), 0) == 1
}

test "headers are read as translators write them" {
  header = each(default_header, "nplurals=2;plural=(n!=1)", " plural = n != 1 ; nplurals = 2 ;\\n")
  expect parse(header).form_for(1) == 0 and parse(header).form_for(2) == 1
}

test "a broken header is refused" {
  expect parse(
    each("", "2", "nplurals=2", "nplurals=0; plural=0", "nplurals=INTEGER; plural=0")
  ) fails Invalid { .. }
  expect form(
    each("", "n +", "(n", "n ? 1", "n = 1", "-1", "nn", "99999999999999999999"),
    0,
  ) fails Invalid { .. }
  expect form(each("(", "!", "n?0:").repeat(10_000), 0) fails Invalid {
    reason: "the formula is nested too deeply",
  }
}

test "a very long formula is evaluated" { expect form("n" + "+0".repeat(100_000), 3) == 3 }

type Digit = u64 where it <= 9
type OperatorIndex = Int where 0 <= it <= 12

// A formula that's drawn as a tree, so that its value doesn't depend on how it's read.
type Drawn =
  | n
  | digit(Digit)
  | flip(Drawn)
  | pair(Drawn, OperatorIndex, Drawn)
  | pick(Drawn, Drawn, Drawn)

// C's operators, and how tightly each binds.
const c_operators: List<(Text, Int)> = [
  ("*", 6),
  ("/", 6),
  ("%", 6),
  ("+", 5),
  ("-", 5),
  ("<", 4),
  (">", 4),
  ("<=", 4),
  (">=", 4),
  ("==", 3),
  ("!=", 3),
  ("&&", 2),
  ("||", 1),
]

// Writes only the parentheses that C needs.
fn Drawn.written(self, tightness: Int) -> Text {
  (text, own): (Text, Int) = match self {
    :n => ("n", 7)
    :digit(digit) => ("{digit}", 7)
    :flip(inner) => ("!{inner.written(7)}", 7)
    :pair(left, index, right) => {
      (symbol, level) = c_operators[index]
      ("{left.written(level)} {symbol} {right.written(level + 1)}", level)
    }
    :pick(condition, yes, no) => ("{condition.written(1)} ? {yes.written(0)} : {no.written(0)}", 0)
  }

  if own < tightness { "({text})" } else { text }
}

fn Drawn.in_c(self, count: u64) -> u64? {
  match self {
    :n => count
    :digit(digit) => digit
    :flip(inner) => u64((try inner.in_c(count)) == 0)
    :pick(condition, yes, no) => if (try condition.in_c(count)) == 0 {
      no.in_c(count)
    } else {
      yes.in_c(count)
    }
    :pair(left, index, right) => {
      a = try left.in_c(count)
      match (c_operators[index].0[..], right.in_c(count)) {
        ("&&", _) if a == 0 => 0
        ("||", _) if a != 0 => 1
        (_, none) | ("/" | "%", some(0)) => none
        ("&&" | "||", some(b)) => u64(b != 0)
        ("*", some(b)) => a *% b
        ("/", some(b)) => a / b
        ("%", some(b)) => a % b
        ("+", some(b)) => a +% b
        ("-", some(b)) => a -% b
        (comparison, some(b)) => u64(
          if a == b {
            comparison is "==" | "<=" | ">="
          } else if a < b {
            comparison is "!=" | "<" | "<="
          } else {
            comparison is "!=" | ">" | ">="
          }
        )
      }
    }
  }
}

test "a drawn formula has the value that C gives it" (drawn: Drawn) {
  formula = parse("nplurals=1; plural={drawn.written(0)};")
  for count in 0..12 {
    expect formula.expression.value(u64(count)) == drawn.in_c(u64(count))
  }
}
