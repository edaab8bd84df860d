import ./fixtures { russian_header, survey_of }
import ./plan
import ./wording { Style }

fn written(style: Style, place: Place = :alone) -> Text {
  var wording = Wording {}
  wording.add_placeholder(:position(2), style)
  write(wording, place)
}

test "apostrophes and braces stay text" {
  expect write(Wording { start: "l'été #1" }, :alone) == "l''été #1"
  expect write(Wording { start: `{a} {'} '{` }, :alone) == `'{'a'}' '{''}' '''{'`
  expect write(Wording { start: "#1" }, :in_plural(none)) == "'#'1"
}

test "text that was added in pieces is quoted as a whole" {
  var wording = Wording {}
  wording.add_text("'")
  wording.add_placeholder(:named("who"), :text)
  wording.add_text("\{")
  wording.add_text("}")
  expect write(wording, :alone) == `''{who}'{}'`
}

test "each style of placeholder" {
  expect written(:text) == `{arg2}`
  expect written(:integer(false)) == `{arg2, number, ::group-off}`
  expect written(:integer(true)) == `{arg2, number, ::precision-unlimited}`
  expect written(:decimal(2, false)) == `{arg2, number, ::.00 group-off}`
  expect written(:decimal(0, true)) == `{arg2, number, ::precision-integer}`
}

test "only the count becomes #" {
  expect written(:integer(false), :in_plural(Argument.position(2))) == "#"
  expect written(:decimal(1, true), :in_plural(Argument.position(2))) == `{arg2, number, ::.0}`
  expect written(:text, :in_plural(Argument.position(1))) == `{arg2}`
}

test "exceptions come first, then the categories, and there's always an other" {
  wordings: List<Text> = ["a", "b", "c"]
  russian = plan.make(survey_of(russian_header, "ru"), wordings)
  expect write_plural("n", russian, wordings) == `{n, plural, one {a} few {b} many {c} other {c}}`

  strays =
    plan.make(survey_of("nplurals=3; plural=n == 2 || n == 9 ? 1 : n == 5 ? 0 : 2", "en"), wordings)
  expect write_plural("n", strays, wordings)
    == `{n, plural, =2 {b} =5 {a} =9 {b} one {c} other {c}}`
}
