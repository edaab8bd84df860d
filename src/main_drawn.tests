// Runs the command on drawn catalogs, templates and rules, and compares it with the model in
// drawn.tests.
import json
import server/scenarios { read_file, run_command, write_file }
import ./command { saved, with_tool }
import ./drawn { Catalog, Entries, Pairs, Row, Small }
import ./icu_reader

// The line has to give the true number of exceptions, and two counts that show why.
fn check_excess(line: Str, entry: drawn.Entry, rows: [Row], limit: Int) {
  words = (line.cut_text("): category ").1 else "").words().list()
  category = drawn.categories.find_where(name => name == words[0]) else panic("no such category")
  needed = entry.fewest_exceptions(rows, category)
  expect needed > limit and words[3].to_int() == needed

  counts = line.split_text(" count ")[1..].filter_map(rest => rest.cut(' ').0.to_int())
  [odd, common] = counts else panic("two counts are needed")
  expect rows[odd].category == category and rows[common].category == category

  (odd_form, common_form) = (entry.written(rows[odd].form), entry.written(rows[common].form))
  expect odd_form != common_form
  expect line.ends_with(
    "(the limit is {limit}): count {odd} shows {json.quote(odd_form)}, "
      + "but count {common} shows {json.quote(common_form)}"
  )
}

// The entry has to be listed if it needs too many exceptions, and otherwise written so that it
// shows its old wording at every count. `listed` is its line of the report, and `text` is its
// message.
fn check_listed_or_shown(
  entry: drawn.Entry,
  rows: [Row],
  limit: Int,
  number: Int?,
  listed: Str?,
  text: Str?,
) {
  if entry.needs_too_many(rows, limit) {
    expect text is none
    check_excess(listed else panic("it isn't listed"), entry, rows, limit)
    return
  }

  expect listed is none
  message = text else panic("it isn't in its catalog")
  for count in 0..rows.size {
    expect icu_reader.show(message, entry.new_call(rows, count, number))
      == entry.shown_before(rows, count, number)
  }
}

// Returns the line that lists the entry at this position, among those that begin with `start`.
fn listing_of(index: Int, report: Str, start: Str) -> Text? {
  report.lines()
    .first_where(line => line.starts_with(start) and line.contains("(context \"{index}\")"))
}

test "a drawn catalog shows the same wording afterward, and only what must be is left out" (
  entries: Entries,
  rows: [Row; 9],
  limit: Small,
  number: Int?,  // If this is none, the number is the count, and the command is told to guess so.
) with scenarios {
  with_tool(() => {
    write_file("xx.po", drawn.catalog_for("xx", entries, rows))
    write_file("xx.json", drawn.rules_for(rows))
    options = "--max-exceptions {limit}{if number is none { " --guess-count" } else { "" }}"
    result = run_command("xx.po --rules xx.json --out out --max-count 8 {options}")
    (approved, drafts) = (saved("out/xx.json"), saved("out/drafts/xx.json"))

    var written = 0, left_out = 0
    for index, entry in entries {
      listed = listing_of(index, result.stdout, "xx.po:")
      if not entry.is_translated() {
        expect listed is none
      } else if entry.is_unfinished(rows) {
        left_out += 1
        expect listed is some(line) and line.contains(" is empty")
      } else {
        text = (if entry.is_fuzzy { drafts } else { approved }).get(entry.key(index))
        check_listed_or_shown(entry, rows, limit, number, listed, text)
        if listed is none { written += 1 } else { left_out += 1 }
      }
    }

    expect approved.size + drafts.size == written
    expect result.exit_code == if left_out == 0 { 0 } else { 1 }
  })
}

test "the guide's call shows the old wording of a drawn template, and of its outdated catalog" (
  pairs: Pairs,
  rows: [Row; 9],
  number: Int?,  // If this is none, the number is the count, and the command is told to guess so.
) with scenarios {
  with_tool(() => {
    write_file("xx.pot", drawn.template_for(pairs))
    write_file("xx.po", drawn.outdated_catalog_for(pairs, rows))
    write_file("xx.json", drawn.rules_for(rows))
    options = "--template xx.pot{if number is none { " --guess-count" } else { "" }}"
    result = run_command("xx.po --rules xx.json --out out --max-count 8 {options}")
    (approved, drafts) = (saved("out/xx.json"), saved("out/drafts/xx.json"))
    sources = saved("out/source/messages.json")
    guides = json.parse(read_file("out/source/guide.json") else "")
    expect guides.root().entries().map(member => "{member.name}") == sources.keys()

    var written = 0, left_out = 0
    for index, pair in pairs {
      guide = guides.at(pair.key(index))
      expect sources.has(pair.key(index)) == (pair.state is :current | :added)
      if sources.get(pair.key(index)) is some(text) {
        expect guide.at("count").has_value() == pair.source.is_plural
        expect number is none
          or guide.at("arguments").entries().count() == pair.placeholder_count(rows)
        for count in 0..rows.size {
          expect icu_reader.show(text, drawn.guided_call(guide, rows, count, number))
            == pair.source.shown_before(drawn.source_rows(rows), count, number)
        }
      }

      listed = listing_of(index, result.stdout, "xx.po:")
      if not pair.is_translated() {
        expect listed is none
      } else if pair.refusal(rows) is some(reason) {
        left_out += 1
        expect listed is some(line) and line.contains(reason)
      } else {
        written += 1
        text = (if pair.translation.is_fuzzy { drafts } else { approved }).get(pair.key(index))
          else panic("it isn't in its catalog")
        for count in 0..rows.size {
          expect icu_reader.show(text, drawn.guided_call(guide, rows, count, number))
            == pair.translation.shown_before(rows, count, number)
        }
      }
    }

    untranslated = pairs.count(pair => pair.state is not :removed and not pair.is_translated())
    expect result.stdout.ends_with(", {untranslated} untranslated, {left_out} left out\n")
    expect approved.size + drafts.size == written
    is_complete = left_out == 0 and not pairs.any(pair => pair.state is :unsupported)
    expect result.exit_code == if is_complete { 0 } else { 1 }
  })
}

// Runs the catalogs unfilled, filled, and filled in the opposite order, and checks every file and
// the whole report. Their entries that have one position have to have one key.
fn check_filling(catalogs: [Catalog], limit: Int) {
  for catalog in catalogs {
    write_file(catalog.file_name, drawn.catalog_for(catalog.code, catalog.entries, catalog.rows))
  }

  conditions = catalogs.map(catalog => "\"{catalog.code}\": {drawn.conditions_for(catalog.rows)}")
  write_file("xx.json", "\{{conditions.join(", ")}}")
  files = catalogs.map(catalog => catalog.file_name)
  options = "--rules xx.json --max-count 8 --max-exceptions {limit}"
  unfilled = run_command("{files.join(" ")} {options} --out unfilled")
  result = run_command("{files.join(" ")} {options} --out out --fill-varieties")
  _ = run_command("{files.reversed().join(" ")} {options} --out reversed --fill-varieties")

  var report = List<Text>()
  for catalog in catalogs {
    (approved, drafts) = ("{catalog.code}.json", "drafts/{catalog.code}.json")
    expect is_same_in("reversed", approved) and is_same_in("reversed", drafts)
    expect is_same_in("unfilled", drafts)
    expect is_same_in("unfilled", approved) or not catalog.fallbacks.is_empty()

    // What couldn't be filled is listed just before the catalog's totals, and the rest follows
    // them.
    own = unfilled.stdout.lines().filter(line => line.starts_with("{catalog.file_name}:"))
    (listed, totals) = check_gaps(catalog, catalogs, limit, result.stdout)
    for line in own[..own.size - 1] { report.push(line) }
    report += listed + [own[own.size - 1]] + totals
  }

  expect result.stdout == report.join("\n") + "\n"
  expect result.exit_code
    == if result.stdout.contains("filling from") { 1 } else { unfilled.exit_code }
}

// Whether the run into this folder wrote the file just as the run into out did.
fn is_same_in(folder: Str, name: Str) -> Bool {
  read_file("out/{name}") is some(contents) and read_file("{folder}/{name}") == contents
}

// The variety has to keep its own messages, and gain just those of its gaps that aren't listed.
// Returns the lines that should list the others, and those that should give each fallback's total.
fn check_gaps(
  variety: Catalog,
  catalogs: [Catalog],
  limit: Int,
  report: Str,
) -> (List<Text>, List<Text>) {
  (own, approved) = (saved("unfilled/{variety.code}.json"), saved("out/{variety.code}.json"))
  expect own.all((key, text) => approved.get(key) == text)

  var tried: List<Catalog> = [variety], all_filled = 0
  var listings = List<Text>(), totals = List<Text>()
  for code in variety.fallbacks {
    fallback = catalogs.first_where(catalog => catalog.code == code) else continue
    (offered, rows) = (saved("unfilled/{code}.json"), drawn.filled_rows(variety, fallback))
    var filled = 0
    for index, entry in fallback.entries {
      key = entry.key(index)
      if tried.any(earlier => earlier.approves(index)) or not offered.has(key) { continue }

      listed = listing_of(index, report, "{variety.file_name}: filling from {fallback.file_name}:")
      check_listed_or_shown(entry, rows, limit, 42, listed, approved.get(key))
      if listed is some(line) { listings.push(line) } else { filled += 1 }
    }

    totals.push("{variety.file_name}: {filled} filled from {fallback.file_name}")
    all_filled += filled
    tried.push(fallback)
  }

  expect approved.size == own.size + all_filled
  (listings, totals)
}

test "a drawn variety only gains messages, which show their old wording, in either order" (
  entries: Entries,
  rows: [Row; 9],
  drawn_entries: Entries,
  own_rows: [Row; 9],
  limit: Small,
) with scenarios {
  // Entries that have one position and one format have one key.
  var own_entries = copy drawn_entries[..]
  for at in 0..min(own_entries.size, entries.size) { own_entries[at].format = entries[at].format }

  language = Catalog { file_name: "xx.po", code: "xx", fallbacks: [], entries, rows }
  variety = Catalog {
    file_name: "yy.po",
    code: "xx_YY",
    fallbacks: ["xx"],
    entries: own_entries,
    rows: own_rows,
  }

  with_tool(() => check_filling([language, variety], limit))
}

// Each code, with those that gettext tries after it.
const chain: List<(Text, List<Text>)> = [
  ("xx_YY@z", ["xx@z", "xx_YY", "xx"]),
  ("xx@z", ["xx"]),
  ("xx_YY", ["xx"]),
  ("xx", []),
]

test "the first of a drawn chain's catalogs with an approved translation decides each gap" (
  drawn_entries: [Entries; 4],
  drawn_rows: [[Row; 9]; 4],
  is_in_run: [Bool; 4],
  limit: Small,
) with scenarios {
  // A fallback whose categories are its forms leaves out less, so more is listed while filling.
  var rows = copy drawn_rows
  for at in 1..each(1, 4) {
    for edit row in rows[at] { row.category = row.form }
  }

  var catalogs = List<Catalog>()
  for at, (code, fallbacks) in chain {
    if at > 0 and not is_in_run[at] { continue }

    // With one format, entries that have one position have one key.
    entries = drawn_entries[at].map(entry => drawn.Entry { ..entry, format: :c })
    catalogs.push(Catalog { file_name: "{code}.po", code, fallbacks, entries, rows: rows[at] })
  }

  with_tool(() => check_filling(catalogs, limit))
}
