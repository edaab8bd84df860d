fn category(file: Str, code: Str, count: Size) -> Category? {
  (try parse_file(file).for_code(code)).category_for(count)
}

test "a count gets the category whose condition holds, or else other" {
  file = `{"cs": {"one": "n = 1", "few": "n = 2..4", "other": ""}, "ja": {}}`
  expect category(file, "cs", 1) == :one
  expect category(file, "cs", 4) == :few
  expect category(file, "cs", 5) == :other
  expect category(file, "ja", 1) == :other
}

test "CLDR's own file is read" {
  file = `{"supplemental": {"version": {}, "plurals-type-cardinal": {"de": {`
    + `"pluralRule-count-one": "i = 1 and v = 0 @integer 1",`
    + `"pluralRule-count-other": " @integer 0, 2~16"}}}}`
  expect category(file, "de", 1) == :one
}

test "a variety uses its own rules, or else its language's" {
  file = `{"pt": {"one": "i = 0..1"}, "pt-PT": {"one": "i = 1"}}`
  expect category(file, each("pt_PT", "PT-pt", "pt_PT@old"), 0) == :other
  expect category(file, each("pt", "pt_BR", "pt@old"), 0) == :one
  expect category(file, each("p", "ptx", "de_PT", ""), 0) is none
}

test "a variety doesn't use the rules of its language with the same @ ending" {
  file = `{"sr": {"one": "n = 1"}, "sr@latin": {"one": "n = 2"}}`
  expect category(file, "sr@latin", 2) == :one
  expect category(file, "sr_RS@latin", 1) == :one
}

test "a charset in the language doesn't hide the variety" {
  file = `{"pt": {"one": "i = 0..1"}, "pt-PT": {"one": "i = 1"}}`
  expect category(file, "pt_PT.UTF-8", 0) == :other
}

test "a locale gets the closest rules that are listed, however it's spelled" (
  is_listed: [Bool; 3],
) {
  // Each one's rules are known by the count that's `one`.
  tags: List<Text> = ["sr", "sr-RS", "sr-RS-latin"]
  listed = [0, 1, 2].filter(at => is_listed[at])
  file = "\{" + listed.map(at => "\"{tags[at]}\": \{\"one\": \"n = {at}\"}").join(",") + "}"

  depth = each(0..3)
  var locale: Text = each("sr", "SR")
  if depth >= 1 { locale += each("_RS", "-rs") }
  locale += each("", ".utf8", ".UTF-8", ".ISO_8859-5")
  if depth == 2 { locale += "@latin" }

  match listed.last_where(at => at <= depth) {
    some(closest) => { expect category(file, locale, closest) == :one }
    none => { expect category(file, locale, 0) is none }
  }
}

test "conditions that overlap are refused at the count that they share" {
  file = `{"xx": {"one": "n = 1..2", "two": "n = 2"}}`
  expect category(file, "xx", 1) == :one
  expect category(file, "xx", 2) fails Overlap { first: :one, second: :two }
}

test "a broken file is refused" {
  expect parse_file(`{"de": {"one": "n = x"}}`) fails Invalid {
    reason: "de, one: expected a number at column 5",
  }

  expect parse_file(
    each(
      `[]`,
      `{"de": `,
      `{"de": {"one": 1}}`,
      `{"de": {"one": ""}}`,
      `{"de": {"single": "n = 1"}}`,
      `{"de": {"other": "n != 1"}}`,
      `{"pt_BR": {}, "pt-br": {}}`,
    )
  ) fails Invalid { .. }
}
