// Runs the command on drawn catalogs, templates and rules, and compares it with the model in
// drawn.tests.
import json
import server/scenarios { read_file, run_command, write_file }
import ./command { saved, with_tool }
import ./drawn { Entries, Pairs, Row, Small }
import ./icu_reader

// The line has to give the true number of exceptions, and two counts that show why.
fn check_excess(line: Str, entry: drawn.Entry, rows: [Row], limit: Int) {
  words = (line.cut_text("): category ").1 else "").words().list()
  category = drawn.categories.find_where(name => name == words[0]) else panic("no such category")
  needed = entry.fewest_exceptions(rows, category)
  expect needed > limit and words[3].to_int() == needed

  counts = line.split_text(" count ")[1..].filter_map(rest => rest.cut(' ').0.to_int())
  [odd, common] = counts else panic("two counts are needed")
  expect rows[odd].category == category and rows[common].category == category

  (odd_form, common_form) = (entry.written(rows[odd].form), entry.written(rows[common].form))
  expect odd_form != common_form
  expect line.ends_with(
    "(the limit is {limit}): count {odd} shows {json.quote(odd_form)}, "
      + "but count {common} shows {json.quote(common_form)}"
  )
}

test "a drawn catalog shows the same wording afterward, and only what must be is left out" (
  entries: Entries,
  rows: [Row; 9],
  limit: Small,
  number: Int?,  // If this is none, the number is the count, and the command is told to guess so.
) with scenarios {
  with_tool(() => {
    write_file("xx.po", drawn.catalog_for(entries, rows))
    write_file("xx.json", drawn.rules_for(rows))
    options = "--max-exceptions {limit}{if number is none { " --guess-count" } else { "" }}"
    result = run_command("xx.po --rules xx.json --out out --max-count 8 {options}")
    (approved, drafts) = (saved("out/xx.json"), saved("out/drafts/xx.json"))

    var written = 0, left_out = 0
    for index, entry in entries {
      listed = result.stdout.lines().first_where(line => line.contains("(context \"{index}\")"))
      if not entry.is_translated() {
        expect listed is none
      } else if entry.is_unfinished(rows) {
        left_out += 1
        expect listed is some(line) and line.contains(" is empty")
      } else if [0, 1, 2].any(category => entry.fewest_exceptions(rows, category) > limit) {
        left_out += 1
        check_excess(listed else panic("it isn't listed"), entry, rows, limit)
      } else {
        written += 1
        expect listed is none
        text = (if entry.is_fuzzy { drafts } else { approved }).get(entry.key(index))
          else panic("it isn't in its catalog")
        for count in 0..rows.size {
          expect icu_reader.show(text, entry.new_call(rows, count, number))
            == entry.shown_before(rows, count, number)
        }
      }
    }

    expect approved.size + drafts.size == written
    expect result.exit_code == if left_out == 0 { 0 } else { 1 }
  })
}

test "the guide's call shows the old wording of a drawn template, and of its outdated catalog" (
  pairs: Pairs,
  rows: [Row; 9],
  number: Int?,  // If this is none, the number is the count, and the command is told to guess so.
) with scenarios {
  with_tool(() => {
    write_file("xx.pot", drawn.template_for(pairs))
    write_file("xx.po", drawn.outdated_catalog_for(pairs, rows))
    write_file("xx.json", drawn.rules_for(rows))
    options = "--template xx.pot{if number is none { " --guess-count" } else { "" }}"
    result = run_command("xx.po --rules xx.json --out out --max-count 8 {options}")
    (approved, drafts) = (saved("out/xx.json"), saved("out/drafts/xx.json"))
    sources = saved("out/source/messages.json")
    guides = json.parse(read_file("out/source/guide.json") else "")
    expect guides.root().entries().map(member => "{member.name}") == sources.keys()

    var written = 0, left_out = 0
    for index, pair in pairs {
      guide = guides.at(pair.key(index))
      expect sources.has(pair.key(index)) == (pair.state is :current | :added)
      if sources.get(pair.key(index)) is some(text) {
        expect guide.at("count").has_value() == pair.source.is_plural
        expect number is none
          or guide.at("arguments").entries().count() == pair.placeholder_count(rows)
        for count in 0..rows.size {
          expect icu_reader.show(text, drawn.guided_call(guide, rows, count, number))
            == pair.source.shown_before(drawn.source_rows(rows), count, number)
        }
      }

      listed = result.stdout.lines()
        .first_where(line => line.starts_with("xx.po:") and line.contains("(context \"{index}\")"))
      if not pair.is_translated() {
        expect listed is none
      } else if pair.refusal(rows) is some(reason) {
        left_out += 1
        expect listed is some(line) and line.contains(reason)
      } else {
        written += 1
        text = (if pair.translation.is_fuzzy { drafts } else { approved }).get(pair.key(index))
          else panic("it isn't in its catalog")
        for count in 0..rows.size {
          expect icu_reader.show(text, drawn.guided_call(guide, rows, count, number))
            == pair.translation.shown_before(rows, count, number)
        }
      }
    }

    untranslated = pairs.count(pair => pair.state is not :removed and not pair.is_translated())
    expect result.stdout.ends_with(", {untranslated} untranslated, {left_out} left out\n")
    expect approved.size + drafts.size == written
    is_complete = left_out == 0 and not pairs.any(pair => pair.state is :unsupported)
    expect result.exit_code == if is_complete { 0 } else { 1 }
  })
}

// The variety's approved file is last.
fn files_of_drawn_run(out: Str) -> List<Text> {
  ["xx", "drafts/xx", "drafts/xx_YY", "xx_YY"].map(
    name => read_file("{out}/{name}.json") else panic("{name} wasn't written")
  )
}

test "a drawn variety only gains messages, which show their old wording, in either order" (
  entries: Entries,
  rows: [Row; 9],
  drawn_entries: Entries,
  own_rows: [Row; 9],
  limit: Small,
) with scenarios {
  with_tool(() => {
    // Entries that have one position and one format have one key.
    var own_entries = copy drawn_entries[..]
    for at in 0..min(own_entries.size, entries.size) { own_entries[at].format = entries[at].format }
    write_file("xx.po", drawn.catalog_for(entries, rows))
    write_file("yy.po", drawn.catalog_for(own_entries, own_rows).replace(": xx", ": xx_YY"))
    write_file(
      "xx.json",
      "\{\"xx\": {drawn.conditions_for(rows)}, \"xx-YY\": {drawn.conditions_for(own_rows)}}",
    )

    options = "--rules xx.json --max-count 8 --max-exceptions {limit}"
    unfilled = run_command("xx.po yy.po {options} --out unfilled")
    result = run_command("xx.po yy.po {options} --out out --fill-varieties")
    _ = run_command("yy.po xx.po {options} --out reversed --fill-varieties")
    expect files_of_drawn_run("reversed") == files_of_drawn_run("out")
    expect files_of_drawn_run("unfilled")[..3] == files_of_drawn_run("out")[..3]

    (own, approved) = (saved("unfilled/xx_YY.json"), saved("out/xx_YY.json"))
    expect own.all((key, text) => approved.get(key) == text)

    // gettext went by the language's formula, and the new system goes by the variety's conditions.
    mixed = List.filled_by(9, count => Row { ..own_rows[count], form: rows[count].form })
    var filled = 0, left_out = 0
    for index, entry in entries {
      listed = result.stdout.lines().first_where(
        line => line.contains("filling from") and line.contains("(context \"{index}\")")
      )
      has_own =
        own_entries.get(index) is some(rival) and rival.is_translated() and not rival.is_fuzzy
      if has_own or not saved("out/xx.json").has(entry.key(index)) {
        expect listed is none
      } else if [0, 1, 2].any(category => entry.fewest_exceptions(mixed, category) > limit) {
        left_out += 1
        check_excess(listed else panic("it isn't listed"), entry, mixed, limit)
      } else {
        filled += 1
        expect listed is none
        for count in 0..rows.size {
          expect icu_reader.show(approved[entry.key(index)], entry.new_call(mixed, count, 42))
            == entry.shown_before(rows, count, 42)
        }
      }
    }

    expect approved.size == own.size + filled
    expect result.stdout.lines().filter(line => not line.contains("filling from"))
      == (unfilled.stdout + "yy.po: {filled} filled from xx.po\n").lines()
    expect result.exit_code == if left_out == 0 { unfilled.exit_code } else { 1 }
  })
}

// gettext tries the first of these, and then the others in order.
const chain: List<Text> = ["xx_YY@z", "xx@z", "xx_YY", "xx"]

test "the first of a drawn chain's catalogs with an approved translation decides each gap" (
  catalogs: [Entries; 4],
  drawn_rows: [[Row; 9]; 4],
  is_in_run: [Bool; 4],
  limit: Small,
) with scenarios {
  with_tool(() => {
    // With one format, entries that have one position have one key.
    entries = catalogs.map(own => own.map(entry => drawn.Entry { ..entry, format: :c }))

    // A fallback whose categories are its forms leaves out less, so more is listed while filling.
    var rows = copy drawn_rows
    for at in 1..each(1, 4) {
      for edit row in rows[at] { row.category = row.form }
    }

    present = [0, 1, 2, 3].filter(at => at == 0 or is_in_run[at])
    for at in present {
      write_file(
        "{chain[at]}.po",
        drawn.catalog_for(entries[at], rows[at]).replace(": xx", ": {chain[at]}"),
      )
    }

    conditions = present.map(at => "\"{chain[at]}\": {drawn.conditions_for(rows[at])}")
    write_file("xx.json", "\{{conditions.join(", ")}}")
    files = present.map(at => "{chain[at]}.po")
    options = "--rules xx.json --max-count 8 --max-exceptions {limit}"
    unfilled = run_command("{files.join(" ")} {options} --out unfilled")
    result = run_command("{files.join(" ")} {options} --out out --fill-varieties")
    _ = run_command("{files.reversed().join(" ")} {options} --out reversed --fill-varieties")
    expect read_file("reversed/xx_YY@z.json") == read_file("out/xx_YY@z.json")

    (own, approved) = (saved("unfilled/xx_YY@z.json"), saved("out/xx_YY@z.json"))
    expect own.all((key, text) => approved.get(key) == text)

    report = result.stdout.lines().filter(line => line.starts_with("xx_YY@z.po: "))
    listed = report.filter(line => line.contains("filling from"))
    var totals = List<Text>(), all_filled = 0, left_out = 0
    for at in present[1..] {
      mixed = List.filled_by(9, count => Row { ..rows[0][count], form: rows[at][count].form })
      var filled = 0
      for index, entry in entries[at] {
        deciding = present.first_where(
          tried => entries[tried].get(index) is some(it) and it.is_translated() and not it.is_fuzzy
        )
        if deciding != at or not saved("unfilled/{chain[at]}.json").has(entry.key(index)) {
          continue
        }

        if [0, 1, 2].any(category => entry.fewest_exceptions(mixed, category) > limit) {
          line = listed.get(left_out) else panic("it isn't listed")
          expect line.contains("from {chain[at]}.po:") and line.contains("(context \"{index}\")")
          check_excess(line, entry, mixed, limit)
          left_out += 1
          continue
        }

        filled += 1
        text = approved.get(entry.key(index)) else panic("it isn't filled")
        for count in 0..9 {
          expect icu_reader.show(text, entry.new_call(mixed, count, 42))
            == entry.shown_before(rows[at], count, 42)
        }
      }

      totals.push("xx_YY@z.po: {filled} filled from {chain[at]}.po")
      all_filled += filled
    }

    expect approved.size == own.size + all_filled and listed.size == left_out
    usual_report = unfilled.stdout.lines().filter(line => line.starts_with("xx_YY@z.po: "))
    expect report.join("\n")
      == (usual_report[..usual_report.size - 1] + listed + usual_report.last_items(1)).join("\n")
        + totals.map(line => "\n{line}").join("")
    expect result.exit_code
      == if result.stdout.contains("filling from") { 1 } else { unfilled.exit_code }
  })
}
