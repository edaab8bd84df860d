// Single quotes stand for double ones, and | for a line break.
fn parse_short(text: Str) -> Catalog { parse(text.replace("'", "\"").replace("|", "\n")) }

fn drafts(text: Str) -> List<Bool> { parse_short(text).entries.map(entry => entry.is_draft()) }

test "a catalog has a header, and plain and plural entries" {
  catalog = parse_short(
    `msgid ''|msgstr 'Language: de\n'|'Team: \n'||#: a.c:1|msgctxt 'menu'|msgid 'Open'|msgstr 'Öff' |'nen'|`
      + `#, c-format|msgid 'a'|msgid_plural 'b'|msgstr[0] 'x'|msgstr[1] 'y'`
  )

  expect catalog.field("language") == "de" and catalog.field("Team") is none
  expect catalog.entries == [
    Entry { line: 6, context: "menu", source: "Open", forms: ["Öffnen"] },
    Entry { line: 11, flags: ["c-format"], source: "a", source_plural: "b", forms: ["x", "y"] },
  ]
  expect catalog.entries[0].key() == "menu\u{4}Open"
}

test "escapes are decoded, even when a character is split between strings" {
  expect parse_short(`msgid 'a' msgstr '\t\n\\\'\1011\x42 \303' '\251'`).entries[0].forms
    == ["\t\n\\\"A1B é"]
}

test "a byte-order mark and CR LF are accepted" {
  expect drafts("\u{feff}#, fuzzy\r|msgid 'a'\r|msgstr 'b'\r|") == [true]
}

test "the fuzzy flag is found however it's written" {
  comments = each(
    "#, fuzzy",
    "#,fuzzy",
    "#, c-format, fuzzy",
    "#, c-format fuzzy",
    "#, fuzzy|#, c-format",
    "#! fuzzy",
    "#= fuzzy",
    "  #, fuzzy||# note",
    "#~ #, fuzzy",
    "#, fuzzy|# msgstr 'x'",
    "#, c-format\u{c}fuzzy",
    "#, fuzzy\u{b}",
    "#, fuzzy\u{0}x",
    "#~#~ #, fuzzy",
    "#~ msgid 'x'|#~ msgstr 'y' #, fuzzy",
    `#~ msgid 'x'|#~ msgstr 'y'|#~ '#\'' #, fuzzy`,
  )

  expect drafts("{comments}|msgid 'a' msgstr 'b'|msgid 'c' msgstr 'd'") == [true, false]
}

test "a flag is found beside an outdated source text" {
  expect parse("#|#, fuzzy\n#| msgid \"x\"\nmsgid \"a\" msgstr \"b\"").entries[0].is_draft()
}

test "a flag belongs to one entry, even a header or an obsolete one" {
  before = each(
    "#, fuzzy|msgid '' msgstr ''",
    "#, fuzzy|#~ msgid 'x'|#~ msgstr 'y'",
    "#, fuzzy|#~ msgid 'x' msgstr 'y'",
    "#~ msgid 'x'|#~ msgstr 'y #, fuzzy '",
    "# fuzzy",
    "# #, fuzzy",
  )

  expect drafts("{before}|msgid 'a' msgstr 'b'") == [false]
}

fn remarks(text: Str) -> List<Remarks> {
  parse(text.replace("'", "\"").replace("|", "\n"), keeps_remarks: true).entries
    .map(entry => entry.remarks)
}

test "notes are trimmed, places are split, and both keep their order" {
  comments = "#.  Two  words \r|#: b.c:2\ta.c:1 \r|# no|#, c-format|#.|#:b.c:2|#:|  #.#: last"
  expect remarks("{comments}|msgid 'a' msgstr ''|msgid 'b' msgstr ''") == [
    Remarks { notes: ["Two  words", "", "#: last"], places: ["b.c:2", "a.c:1", "b.c:2"] },
    Remarks {},
  ]
}

test "a note or a place belongs to one entry, even a header or an obsolete one" {
  before = each(
    "#. x|#: x.c|msgid '' msgstr ''",
    "#. x|#: x.c|#~ msgid 'x'|#~ msgstr 'y'",
    "#. x|#: x.c|#~ msgid 'x' msgid_plural 'y'|#~ msgstr[0] ''|#~ '#. x'",
    "# #. x|# #: x.c",
  )

  expect remarks("{before}|#. own|#: own.c|# msgstr|msgid 'a' msgstr ''")
    == [Remarks { notes: ["own"], places: ["own.c"] }]
}

test "a broken catalog is refused, with the line" {
  rest = each(
    "msgid 'a' msgstr 'again'",
    "msgid 'c'",
    "msgstr 'c'",
    "msgid c",
    "msgid 'c' msgstr 'd",
    "domain 'x'",
    "msgid 'c' msgstr[0] 'd'",
    "msgid 'c' msgid_plural 'd'",
    "msgid 'c' msgid_plural 'd' msgstr 'e'",
    "msgid 'c' msgid_plural 'd' msgstr[1] 'e'",
    "msgid 'c' #, fuzzy|msgstr 'd'",
    `#, fuzzy\||msgid 'c' msgstr 'd'`,
    `#, c-format, \|# fuzzy|msgid 'c' msgstr 'd'`,
    `msgid 'c' msgstr '\q'`,
    `msgid 'c' msgstr '\x100'`,
    `msgid 'c' msgstr '\0'`,
    `msgid 'c' msgstr '\377'`,
  )

  expect parse_short("msgid 'a' msgstr 'b'|{rest}") fails Invalid { line: 2, .. }
}

test "another charset is refused, unless the messages are ASCII" {
  header = "msgid '' msgstr 'Content-Type: text/plain; charset=ISO-8859-1'|"
  expect parse_short(header + "msgid 'a' msgstr 'e'").entries.size == 1
  expect parse_short(header + "msgid 'a' msgstr 'é'") fails Invalid { line: 2, .. }
  expect parse([u8('#'), '\n', 0xe9]) fails Invalid { line: 2, .. }
}

test "a damaged catalog is read or refused, and never crashes" (position: u8, new_byte: u8?) {
  var bytes = copy "#, fuzzy\nmsgctxt \"é\"\nmsgid \"a\\101\"\nmsgid_plural \"\\x41\"\nmsgstr[0] \"\\n\"\n#~ msgstr".bytes
  index = Int(position) % bytes.size
  if new_byte is some(byte) { bytes[index] = byte } else { bytes.truncate(index) }
  catalog = parse(bytes) catch Invalid(_) { return }
  expect catalog.entries.size <= 1
}
