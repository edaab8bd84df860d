// Finds an entry's flags among the comment lines above it.
import scan

// gettext parts flags at commas and at any white space, and ends them at a NUL.
const separators = ascii_set_where(c => c == ',' or c <= ' ')

// gettext would join the next line to this one, and other tools wouldn't.
pub data Continued { index: Int }

// Each line begins with #.
pub fn flags_in(lines: [Str]) -> List<Text> {
  var flags = List<Text>()
  for index, line in lines {
    (has_translation, comment) = cut_at_comment(line)

    // The flags so far belonged to this obsolete entry.
    if has_translation and line.starts_with("#~") { flags.clear() }

    if comment.first_bytes(2) is "#," | "#=" | "#!" {
      if comment.ends_with("\\") { fail Continued { index } }
      for flag in comment[2..].split_in(separators) {
        if not flag.is_empty() { flags.push(flag) }
      }
    }
  }

  flags
}

// #~ and #| don't begin comments. They mark keywords and strings as obsolete or outdated, and a
// real comment can follow those. Returns whether one of the keywords is msgstr, and the comment.
fn cut_at_comment(line: Str) -> (Bool, Str) {
  var input = scan.new(line), has_translation = false, is_in_string = false
  while input.peek_byte() is some(byte) {
    if not is_in_string {
      if input.eat("#~") or input.eat("#|") { continue }
      if byte == '#' { break }
      if input.rest.starts_with("msgstr") { has_translation = true }
    }

    _ = input.next()
    if byte == '"' { is_in_string = not is_in_string }
    if byte == '\\' and is_in_string { _ = input.next() }
  }

  (has_translation, input.rest)
}
