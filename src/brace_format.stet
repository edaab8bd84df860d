// Reads the placeholders of Python's str.format, such as {}, {0} and {price:.2f}.
import scan
import ./wording { Argument, Style, Unconvertible, Wording }

const braces = ascii_set("\{}")

pub fn parse(text: Str) -> Wording {
  var input = scan.new(text), wording = Wording {}, unnumbered = 0, has_numbered = false
  loop {
    wording.add_text(input.eat_until_one_of(braces))
    start = input.offset()
    if input.is_at_end() { return wording }
    if input.eat(`{{`) or input.eat(`}}`) {
      wording.add_text(input.text_since(start).first_bytes(1))
      continue
    }

    if not input.eat(`{`) { fail Unconvertible { written: `}` } }
    (name, format) = input.eat_until('}').cut(':')
    is_closed = input.eat(`}`)
    written = input.text_since(start)
    if name.is_empty() { unnumbered += 1 }

    argument = if name.is_empty() {
      Argument.position(unnumbered)
    } else {
      parse_argument(name) else fail Unconvertible { written }
    }

    if not name.is_empty() and argument is :position(_) { has_numbered = true }

    // Python refuses a mix of {} and {0}.
    if not is_closed or (has_numbered and unnumbered > 0) { fail Unconvertible { written } }

    wording.add_placeholder(argument, parse_style(format else "")
      else fail Unconvertible { written })
  }
}

fn parse_argument(name: Str) -> Argument? {
  index = name.parse_digits(10) else return Argument.of_name(name)
  :position(try index.checked_add(1))
}

fn parse_style(format: Str) -> Style? {
  is_grouped = format.starts_with(",")
  match format.trim_prefix(",") {
    "" | "s" if not is_grouped => :text
    "" => :unrounded(is_grouped)
    "d" => :integer(is_grouped)
    "f" => :decimal(6, is_grouped)
    rest => :decimal(try wording.parse_precision(try rest.strip_suffix("f")), is_grouped)
  }
}
