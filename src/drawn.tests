// Catalogs and rules for tests to draw, with what each should show. None of this calls the
// program's own code.
import json
import ./icu_reader { Call }

pub type Small = Int where 0 <= it <= 2

// One count's place in both systems. The counts are the rows' positions.
pub data Row { form: Small, category: Small }

pub const categories: List<Text> = ["one", "few", "other"]

pub fn header_for(rows: [Row]) -> Text {
  var header = "nplurals=3; plural="
  for count, row in rows { header += "n == {count} ? {row.form} : " }
  header + "0"
}

// The language is xx.
pub fn rules_for(rows: [Row]) -> Text { "\{\"xx\": {conditions_for(rows)}}" }

pub fn conditions_for(rows: [Row]) -> Text {
  var counts: List<Text> = ["99", "99", "99"]
  for count, row in rows { counts[row.category] += ",{count}" }
  "\{\"one\": \"n = {counts[0]}\", \"few\": \"n = {counts[1]}\"}"
}

pub table Piece | c: Str   | python: Str  | brace: Str {
  letter        | "é"      | "é"          | "é"
  apostrophe    | "'"      | "'"          | "'"
  open          | `{`      | `{`          | `{{`
  close         | `}`      | `}`          | `}}`
  hash          | "#"      | "#"          | "#"
  percent       | "%%"     | "%%"         | "%"
  escapes       | "\"\n"   | "\"\n"       | "\"\n"
  count         | "%2$d"   | "%(count)d"  | `{count}`
  who           | "%1$s"   | "%(who)s"    | `{0}`
  size          | "%3$.1f" | "%(size).1f" | `{size:.1f}`
}

pub table Format | flag: Str             | source: Str {
  c              | "c-format"            | "%s, %d file, %.1f"
  python         | "python-format"       | "%(who)s, %(count)d file, %(size).1f"
  brace          | "python-brace-format" | `{}, {count} file, {size:.1f}`
}

type Pieces = List<Piece> where it.size <= 6

pub data Entry {
  format: Format,
  is_fuzzy: Bool,
  is_plural: Bool,
  follows_obsolete_draft: Bool,
  wordings: [Pieces; 3],
  // Which wording each form has, so that some forms are alike.
  forms: [Small; 3],
}

pub type Entries = List<Entry> where it.size <= 5

// Each entry has its position as its context.
pub fn catalog_for(code: Str, entries: [Entry], rows: [Row]) -> Text {
  var text = "msgid \"\" msgstr \"Language: {code}\\nPlural-Forms: {header_for(rows)}\"\n"
  for index, entry in entries {
    if entry.follows_obsolete_draft { text += "#, fuzzy\n#~ msgid \"{index}\"\n#~ msgstr \"x\"\n" }
    text += "#, {entry.format.flag}{if entry.is_fuzzy { ", fuzzy" } else { "" }}\n#: a.c:1\n"
    text += "msgctxt \"{index}\"\nmsgid \"{entry.format.source}\"\n"
    if entry.is_plural {
      text += "msgid_plural \"{entry.format.source.replace("file", "files")}\"\n"
      for form in 0..3 { text += "msgstr[{form}] {json.quote(entry.written(form))}\n" }
    } else {
      text += "msgstr {json.quote(entry.written(0))}\n"
    }
  }

  text
}

pub fn Entry.key(self, index: Int) -> Text { "{index}\u{4}{@format.source}" }

fn Entry.pieces(self, form: Int) -> List<Piece> { @wordings[@forms[form]] }

pub fn Entry.written(self, form: Int) -> Text {
  @pieces(form)
    .map(piece => match @format {
      :c => piece.c
      :python => piece.python
      :brace => piece.brace
    })
    .join("")
}

pub fn Entry.is_translated(self) -> Bool {
  [0, 1, 2].any(form => (@is_plural or form == 0) and not @pieces(form).is_empty())
}

pub fn Entry.is_unfinished(self, rows: [Row]) -> Bool {
  @pieces(0).is_empty() or (@is_plural and rows.any(row => @pieces(row.form).is_empty()))
}

// Tries each form as the category's own.
pub fn Entry.fewest_exceptions(self, rows: [Row], category: Int) -> Int {
  if not @is_plural { return 0 }
  [0, 1, 2]
      .map(usual => {
        rows.count(row => row.category == category and @pieces(row.form) != @pieces(usual))
      })
      .min()
    else 0
}

pub fn Entry.needs_too_many(self, rows: [Row], limit: Int) -> Bool {
  [0, 1, 2].any(category => @fewest_exceptions(rows, category) > limit)
}

const who = `O'{#}`

// `number` is the value of the placeholder that looks like the count, or none if it is the count.
pub fn Entry.shown_before(self, rows: [Row], count: Int, number: Int?) -> Text {
  @pieces(if @is_plural { rows[count].form } else { 0 })
    .map(piece => match piece {
      :count => "{number else count}"
      :who => "{who}"
      :size => "0.5"
      :percent => "%"
      else => "{piece.c}"
    })
    .join("")
}

// With no `number`, a plural message's placeholder has to have become #.
pub fn Entry.new_call(self, rows: [Row], count: Int, number: Int?) -> Call {
  names = match @format {
    :c => ("arg1", "arg2, number, ::group-off", "arg3")
    :python => ("who", "count, number, ::group-off", "size")
    :brace => ("arg1", "count", "size")
  }

  var values = Map<Text, Text>()
  values[names.0] = who
  if number is not none or not @is_plural { values[names.1] = "{number else count}" }
  values["{names.2}, number, ::.0 group-off"] = "0.5"
  count_name = if @format is :c or number is none { "count" } else { "count_" }
  Call { count_name, count, category: categories[rows[count].category], values }
}

// One of a run's catalogs, with the codes that gettext tried after its own, in order.
pub data Catalog {
  file_name: Text,
  code: Text,
  fallbacks: List<Text>,
  entries: List<Entry>,
  rows: [Row; 9],
}

pub fn Catalog.approves(self, index: Int) -> Bool {
  @entries.get(index) is some(entry) and entry.is_translated() and not entry.is_fuzzy
}

// gettext went by the fallback's formula, and the new system goes by the variety's conditions.
pub fn filled_rows(variety: Catalog, fallback: Catalog) -> List<Row> {
  List.filled_by(9, count => Row { ..variety.rows[count], form: fallback.rows[count].form })
}

// One message in a template, and in a catalog that may have fallen behind it. The source's first
// two forms are its source texts. The translation is written in the source's format, whatever its
// flag.
pub data Pair { source: Entry, translation: Entry, state: State }

pub type State = current | unsupported | added | removed
pub type Pairs = List<Pair> where it.size <= 5

pub fn Pair.key(self, index: Int) -> Text { "{index}\u{4}{@source.written(0)}" }

pub fn template_for(pairs: [Pair]) -> Text {
  var text = ""
  for index, pair in pairs {
    source = pair.source
    if pair.state is :removed { continue }
    if source.is_fuzzy { text += "#, fuzzy\n" }
    text += "#, {if pair.state is :unsupported { "qt-format" } else { source.format.flag }}\n"
    text += "msgctxt \"{index}\" msgid {json.quote(source.written(0))}\n"
    if source.is_plural { text += "msgid_plural {json.quote(source.written(1))}\n" }
    text += "msgstr{if source.is_plural { "[0]" } else { "" }} \"\"\n"
  }

  text
}

pub fn outdated_catalog_for(pairs: [Pair], rows: [Row]) -> Text {
  var text = catalog_for("xx", [], rows)
  for index, pair in pairs {
    own = pair.translation
    if pair.state is :added { continue }
    text += "#, {own.format.flag}{if own.is_fuzzy { ", fuzzy" } else { "" }}\n"
    text += "msgctxt \"{index}\" msgid {json.quote(pair.source.written(0))}\n"
    forms =
      [0, 1, 2].map(form => json.quote(Entry { ..own, format: pair.source.format }.written(form)))
    if own.is_plural {
      text += "msgid_plural \"old %(count)s\"\n"
      for form in 0..3 { text += "msgstr[{form}] {forms[form]}\n" }
    } else {
      text += "msgstr {forms[0]}\n"
    }
  }

  text
}

pub fn Pair.is_translated(self) -> Bool { @state is not :added and @translation.is_translated() }

// With no translation, gettext shows the singular for 1, and otherwise the plural.
pub fn source_rows(rows: [Row]) -> List<Row> {
  List.filled_by(rows.size, count => Row { ..rows[count], form: if count == 1 { 0 } else { 1 } })
}

fn Entry.placeholders(self, rows: [Row]) -> Set<Piece> {
  pieces = rows.flat_map(row => @pieces(if @is_plural { row.form } else { 0 }))
  Set.of(pieces.filter(piece => piece is :count | :who | :size))
}

pub fn Pair.placeholder_count(self, rows: [Row]) -> Int {
  @source.placeholders(source_rows(rows)).size
}

// Returns part of the reason why the translation has to be left out, if it does.
pub fn Pair.refusal(self, rows: [Row]) -> Str? {
  if @state is :removed { return "it isn't in the template" }
  if @state is :unsupported { return "its source text was left out" }
  if @source.is_plural != @translation.is_plural { return "it's plural in only one" }
  if @translation.is_unfinished(rows) { return " is empty" }
  if not @source.placeholders(source_rows(rows)).has_all(@translation.placeholders(rows)) {
    return "matches no placeholder"
  }

  none
}

// Passes just what the message's guide asks for, each value as the kind that it says.
pub fn guided_call(guide: json.Node, rows: [Row], count: Int, number: Int?) -> Call {
  var values = Map<Text, Text>()
  for argument in guide.at("arguments").entries() {
    value: Text = match argument.name {
      "arg1" | "who" => who
      "arg2" | "count" => "{number else count}"
      else => "0.5"
    }

    styles: List<Text> = match argument.value.text() {
      "text" => [""]
      "number" => [", number, ::group-off", ", number, ::.0 group-off"]
      else => panic("no such kind")
    }

    for style in styles { values["{argument.name}{style}"] = value }
  }

  count_name = guide.at("count").opt_text() else "no count"
  Call { count_name, count, category: categories[rows[count].category], values }
}
