// Reads printf placeholders, as C, Objective-C, PHP, JavaScript and Python write them.
import scan
import ./wording { Argument, Style, Unconvertible, Wording }

const digits = ascii_set("0123456789")
const modifiers = ascii_set("-+#'I*.0123456789")
const lengths = ascii_set("hlLqjzt")

pub fn parse(text: Str) -> Wording {
  var input = scan.new(text), wording = Wording {}, unnumbered = 0
  loop {
    wording.add_text(input.eat_until('%'))
    start = input.offset()
    if not input.eat("%") { return wording }
    if input.eat("%") {
      wording.add_text("%")
      continue
    }

    argument = eat_argument(edit input)
    style = eat_style(edit input) else fail Unconvertible { written: input.text_since(start) }

    // The languages disagree on what a mix of %s with %1$s or %(name)s means.
    is_mixed = if argument is none { unnumbered != wording.parts.size } else { unnumbered > 0 }
    if is_mixed { fail Unconvertible { written: input.text_since(start) } }

    if argument is none { unnumbered += 1 }
    wording.add_placeholder(argument else :position(unnumbered), style)
  }
}

// Consumes "2$" or "(name)", if one comes next.
fn eat_argument(edit input: scan.Scanner) -> Argument? {
  var ahead = input
  argument = if ahead.eat("(") {
    name = ahead.eat_while(wording.name_bytes)
    if not ahead.eat(")") { return none }
    try Argument.of_name(name)
  } else {
    position = try ahead.eat_while(digits).to_int()
    if position == 0 or not ahead.eat("$") { return none }
    Argument.position(position)
  }

  input = ahead
  argument
}

// Consumes the rest of a placeholder. Returns none for padding, signs, other bases and the like.
fn eat_style(edit input: scan.Scanner) -> Style? {
  // glibc's I asks for the language's own digits, which ICU uses anyway.
  all_modifiers = input.eat_while(modifiers).trim_prefix("I")
  is_grouped = all_modifiers.starts_with("'")
  precision = all_modifiers.trim_prefix("'")
  input.skip_while(lengths)
  match try eat_conversion(edit input) {
    's' | '@' if all_modifiers.is_empty() => :text
    'c' if all_modifiers.is_empty() => :character
    'd' | 'i' | 'u' if precision.is_empty() => :integer(is_grouped)
    'f' | 'F' if precision.is_empty() => :decimal(6, is_grouped)
    'f' | 'F' => :decimal(try wording.parse_precision(precision), is_grouped)
    else => none
  }
}

// gettext writes C's PRIu64 and its like as "%<PRIu64>".
fn eat_conversion(edit input: scan.Scanner) -> Char? {
  if not input.eat("<PRI") { return input.next() }

  conversion = input.next()
  input.skip_while(wording.name_bytes)
  if input.eat(">") { conversion } else { none }
}
