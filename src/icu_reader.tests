// A small ICU formatter, so that tests can show a converted message on a machine without ICU. It
// panics at anything that it doesn't know, or that some ICU library would refuse.
import scan

// What the app passes. The values are already formatted, and each has a name and its ICU style.
pub data Call { count_name: Text, count: Int, category: Text, values: Map<Text, Text> }

pub fn show(message: Str, call: Call) -> Text {
  var input = scan.new(message)
  shown = show_text(edit input, call, false)
  if not input.is_at_end() { panic("a brace isn't matched") }
  shown
}

fn show_text(edit input: scan.Scanner, call: Call, is_in_plural: Bool) -> Text {
  var shown = ""
  while input.peek() is some(next) and next != '}' {
    _ = input.next()
    match next {
      '{' => shown.add(show_argument(edit input, call))
      '#' if is_in_plural => shown.add("{call.count}")
      '\'' if input.eat("'") => shown.add("'")
      '\'' if input.peek() is some('{' | '}') or (is_in_plural and input.peek() == '#') =>
        shown.add(eat_quoted(edit input))
      else => shown.push_char(next)
    }
  }

  shown
}

fn eat_quoted(edit input: scan.Scanner) -> Text {
  var text = ""
  loop {
    text.add(input.eat_until('\''))
    if not input.eat("'") { panic("a quote isn't closed") }
    if not input.eat("'") { return text }
    text.add("'")
  }
}

fn show_argument(edit input: scan.Scanner, call: Call) -> Text {
  shown: Text = if input.eat("{call.count_name}, plural,") {
    show_plural(edit input, call)
  } else {
    call.values.get(input.eat_until('}')) else panic("the app passes no such value")
  }

  if not input.eat("}") { panic("an argument isn't closed") }
  shown
}

fn show_plural(edit input: scan.Scanner, call: Call) -> Text {
  var branches = Map<Text, Text>()
  while input.eat(" ") {
    selector = input.eat_until(' ')
    if branches.has(selector) or not input.eat(" \{") { panic("a selector is repeated or broken") }
    branches[selector] = show_text(edit input, call, true)
    if not input.eat("}") { panic("a branch isn't closed") }
  }

  other = branches.get("other") else panic("`other` is missing")
  branches.get("={call.count}") else branches.get(call.category) else other
}
