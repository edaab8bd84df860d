// Finds an entry's flags, notes and places among the comment lines above it.
import scan

// gettext parts flags at commas and at any white space, and ends them at a NUL.
const separators = ascii_set_where(c => c == ',' or c <= ' ')

// gettext would join the next line to this one, and other tools wouldn't.
pub data Continued { index: Int }

// What the app's code says about a message: its `#.` lines, and the words of its `#:` lines.
pub data Remarks { notes: List<Text> = [], places: List<Text> = [] }

pub data Comments { flags: List<Text> = [], remarks: Remarks = Remarks {} }

// The line begins with "#,", and has the word fuzzy somewhere between commas or white space.
pub spec fn says_fuzzy(line: [u8]) -> Bool {
  line.starts_with("#,") and any at in 2..line.size { is_word_at(line[2..], "fuzzy", at - 2) }
}

spec fn is_word_at(list: [u8], word: [u8], at: Int) -> Bool {
  0 <= at
    and at + word.size <= list.size
    and list[at..at + word.size] == word
    and (at == 0 or is_gap(list[at - 1]))
    and (at + word.size == list.size or is_gap(list[at + word.size]))
}

spec fn is_gap(byte: u8) -> Bool { byte is ',' | ' ' | '\t' | '\r' | 11 | 12 }

// One of the lines says fuzzy, and no obsolete entry comes after it to take that flag.
pub spec fn marks_draft(lines: [Str]) -> Bool {
  any at, line in lines {
    says_fuzzy(line) and every later in at + 1..lines.size { not lines[later].starts_with("#~") }
  }
}

// Each line begins with #. The remarks are skipped unless they're asked for.
pub fn parse(lines: [Str], keeps_remarks: Bool) -> Comments {
  claim if succeeds and marks_draft(lines) { result.flags.has("fuzzy") }

  var found = Comments {}
  for index, line in lines {
    // Only an obsolete entry takes a flag away.
    invariant every at in 0..index {
      if says_fuzzy(lines[at])
          and every later in at + 1..index { not lines[later].starts_with("#~") } {
        found.flags.has("fuzzy")
      }
    }

    (has_translation, comment) = cut_at_comment(line)

    // The comments so far belonged to this obsolete entry.
    if has_translation and line.starts_with("#~") { found = Comments {} }

    if comment.first_bytes(2) is "#," | "#=" | "#!" {
      if comment.ends_with("\\") { fail Continued { index } }
      found.flags += split_flags(comment[2..])
    } else if keeps_remarks {
      found.remarks.add(comment)
    }
  }

  found
}

fn Remarks.add(edit self, comment: Str) {
  if comment.strip_prefix("#.") is some(note) { @notes.push(note.trim()) }
  if comment.strip_prefix("#:") is some(places) {
    for place in places.words() { @places.push(place) }
  }
}

fn split_flags(list: Str) -> List<Text> {
  claim every at in 0..list.size {
    if is_word_at(list, "fuzzy", at) { result.has("fuzzy") }
  }

  var flags = List<Text>(), start = 0
  for end in 0..list.size + 1 {
    invariant 0 <= start <= end
      and (start == 0 or start > list.size or separators.has(list[start - 1]))
    invariant every at in start..min(end, list.size) { not separators.has(list[at]) }
    invariant every at in 0..start {
      if is_word_at(list, "fuzzy", at) { flags.has("fuzzy") }
    }

    if end == list.size or separators.has(list[end]) {
      if start < end { flags.push(list[start..end]) }
      start = end + 1
    }
  }

  flags
}

// #~ and #| don't begin comments. They mark keywords and strings as obsolete or outdated, and a
// real comment can follow those. Returns whether one of the keywords is msgstr, and the comment.
fn cut_at_comment(line: Str) -> (Bool, Str) {
  claim if line.starts_with("#,") { result.1 == line }

  var input = scan.new(line), has_translation = false, is_in_string = false
  while input.peek_byte() is some(byte) {
    invariant if line.starts_with("#,") { input.rest == line and not is_in_string }

    if not is_in_string {
      if input.eat("#~") or input.eat("#|") { continue }
      if byte == '#' { break }
      if input.rest.starts_with("msgstr") { has_translation = true }
    }

    _ = input.next()
    if byte == '"' { is_in_string = not is_in_string }
    if byte == '\\' and is_in_string { _ = input.next() }
  }

  (has_translation, input.rest)
}
