// Reads the old catalogs, which are gettext PO files.
import scan
import ./comments { Comments, Remarks }

pub data Catalog { header: Text, entries: List<Entry> }

pub data Entry {
  line: Int,
  flags: List<Text> = [],
  remarks: Remarks = Remarks {},
  context: Text? = none,
  source: Text,
  source_plural: Text? = none,
  // One translation for a plain message, or the numbered forms of a plural one.
  forms: List<Text>,
}

pub data Invalid { line: Int, reason: Text }

const keyword_letters = ascii_set("abcdefghijklmnopqrstuvwxyz_")
const digits = ascii_set("0123456789")
const string_stops = ascii_set("\"\\\n")

// gettext's own key for a message, which joins a context to the source text with U+0004.
pub fn Entry.key(self) -> Text {
  claim result == key_of(self)

  if @context is some(context) { "{context}\u{4}{@source}" } else { @source }
}

pub spec fn key_of(entry: Entry) -> [u8] {
  if entry.context is some(context) { context + [4] + entry.source } else { entry.source }
}

pub fn Entry.is_draft(self) -> Bool { @flags.has("fuzzy") }

pub fn Entry.is_translated(self) -> Bool { @forms.any(form => not form.is_empty()) }

// Returns a header field's first value, or none if it's missing or blank.
pub fn Catalog.field(self, name: Str) -> Str? { @fields(name).first() }

// A header that was merged from several may repeat a field.
pub fn Catalog.fields(self, name: Str) -> List<Str> {
  var values = List<Str>()
  for line in @header.lines() {
    if line.cut(':') is (key, some(value))
        and key.trim().equals_no_case_ascii(name)
        and not value.is_blank() {
      values.push(value.trim())
    }
  }

  values
}

pub spec fn has_distinct_keys(entries: [Entry]) -> Bool {
  every later in 0..entries.size {
    every earlier in 0..later { key_of(entries[earlier]) != key_of(entries[later]) }
  }
}

// One of the entries has this key, and a translation that isn't a draft.
pub spec fn approves(entries: [Entry], key: [u8]) -> Bool {
  any entry in entries {
    key_of(entry) == key and not entry.flags.has("fuzzy") and entry.forms.any(form => form.size > 0)
  }
}

// Only a template's remarks are used, so they're skipped unless they're asked for.
pub fn parse(bytes: [u8], keeps_remarks: Bool = false) -> Catalog {
  claim if succeeds { has_distinct_keys(result.entries) }

  text = bytes.utf8() else {
    index = bytes.split('\n').list().find_where(line => line.utf8() is none)
      else panic("some line isn't UTF-8")
    fail Invalid { line: index + 1, reason: "this isn't UTF-8; {encoding_advice}" }
  }

  catalog = parse_entries(text.trim_prefix("\u{feff}"), keeps_remarks) catch e {
    fail Invalid { line: e.line, reason: e.message }
  }

  check_charset(catalog)
  catalog
}

const encoding_advice = "convert the catalog with msgconv --to-code=UTF-8"

// Bytes that happen to be valid UTF-8 meant something else if the catalog declares another charset.
fn check_charset(catalog: Catalog) {
  declared = (catalog.field("Content-Type") else return).lower_ascii()
  charset = (declared.cut_text("charset=").1 else return).cut(';').0.trim()

  // A template has the word CHARSET there.
  if charset is "utf-8" | "utf8" | "charset" { return }

  for entry in catalog.entries {
    if not entry.key().is_ascii() or not entry.forms.all(form => form.is_ascii()) {
      fail Invalid { line: entry.line, reason: "the charset is {charset}; {encoding_advice}" }
    }
  }
}

fn parse_entries(text: Str, keeps_remarks: Bool) -> Catalog {
  claim if succeeds { has_distinct_keys(result.entries) }

  // Each entry gets the flags of the comments that were read just before it.
  claim before parse_entry(_, _, given) {
    last comments.parse(_, _) returned found and given.flags == found.flags
  }

  lines = scan.LineIndex.new(text)
  var input = scan.new(text), catalog = Catalog { header: "", entries: [] }, keys = Set<Text>()
  loop {
    invariant every entry in catalog.entries {
      any key in keys { key == key_of(entry) }
    }

    above = parse_comments(edit input, keeps_remarks)
    if input.is_at_end() { return catalog }

    start = input.offset()
    entry = parse_entry(edit input, lines.line_at(start), above)
    key = entry.key()
    if keys.has(key) { fail input.error_at(start, "this message is defined twice") }
    keys.add(key)
    if key.is_empty() { catalog.header = entry.forms[0] } else { catalog.entries.push(entry) }
  }
}

// Skips to the next entry, and returns its comments.
fn parse_comments(edit input: scan.Scanner, keeps_remarks: Bool) -> Comments {
  var lines = List<Str>(), starts = List<Size>()
  while input.skip_to_token() == '#' {
    starts.push(input.offset())
    lines.push(input.eat_until('\n'))
  }

  comments.parse(lines, keeps_remarks) catch continued {
    fail input.error_at(starts[continued.index], "a line of flags can't end in a backslash")
  }
}

fn parse_entry(edit input: scan.Scanner, line: Int, take above: Comments) -> Entry {
  claim if succeeds { result.flags == (old above).flags }

  context = parse_field(edit input, "msgctxt")
  source = parse_field(edit input, "msgid") else fail input.error("expected msgid")
  source_plural = parse_field(edit input, "msgid_plural")
  var forms = List<Text>()
  if source_plural is none {
    forms.push(parse_field(edit input, "msgstr") else fail input.error("expected msgstr"))
  } else {
    while input.eat_keyword("msgstr", keyword_letters) {
      is_next = input.eat_token("[")
        and input.eat_word(digits).to_int() == forms.size
        and input.eat_token("]")
      if not is_next { fail input.error("expected msgstr[{forms.size}]") }
      forms.push(parse_strings(edit input))
    }

    if forms.is_empty() { fail input.error("expected msgstr[0]") }
  }

  Comments { flags, remarks } = take above
  Entry { line, flags, remarks, context, source, source_plural, forms }
}

fn parse_field(edit input: scan.Scanner, keyword: Str) -> Text? {
  if input.eat_keyword(keyword, keyword_letters) { parse_strings(edit input) } else { none }
}

// Joins the quoted strings that come next.
fn parse_strings(edit input: scan.Scanner) -> Text {
  if input.skip_to_token() != '"' { fail input.error("expected a quoted string") }

  start = input.offset()
  var bytes = List<u8>()
  while input.eat_token("\"") {
    loop {
      bytes.extend(input.eat_until_one_of(string_stops))
      if input.eat("\"") { break }
      if not input.eat("\\") { fail input.error("the string isn't closed") }
      bytes.push(parse_escape(edit input))
    }
  }

  if bytes.has(0) {
    fail input.error_at(start, "gettext would cut this string short at its NUL")
  }

  bytes.into_text() else fail input.error_at(start, "the string's escapes aren't UTF-8")
}

table escaped_byte(letter: u8) -> u8? {
  'a'  => 7
  'b'  => 8
  't'  => 9
  'n'  => 10
  'v'  => 11
  'f'  => 12
  'r'  => 13
  '"'  => '"'
  '\\' => '\\'
  else => none
}

const hex_digits = ascii_set("0123456789abcdefABCDEF")

fn parse_escape(edit input: scan.Scanner) -> u8 {
  if input.peek_byte() is some(letter) and escaped_byte(letter) is some(byte) {
    _ = input.next()
    return byte
  }

  code = if input.eat("x") {
    input.eat_while(hex_digits).parse_digits(16)
  } else {
    eat_octal(edit input)
  }

  if code is some(number) and u8.of(number) is some(byte) { return byte }

  fail input.error("this escape isn't valid")
}

// An octal escape ends after three digits.
fn eat_octal(edit input: scan.Scanner) -> Int? {
  start = input.offset()
  while input.offset() - start < 3 and input.peek_byte() is some('0'..='7') { _ = input.next() }
  input.text_since(start).parse_digits(8)
}
