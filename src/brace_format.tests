import ./icu

fn converted(text: Str) -> Text { icu.write(parse(text), :alone) }

test "positions start at 1, as they do for printf" {
  expect converted(`{} {name} {}`) == `{arg1} {name} {arg2}`
  expect converted(`{1} {0:s}`) == `{arg2} {arg1}`
}

test "a doubled brace is text, and so is a percent sign" {
  expect converted(`{{a}} {{{a}}} %s`) == `'{'a'}' '{'{a}'}' %s`
}

test "numbers keep their precision and grouping" {
  expect converted(`{n:d}`) == `{n, number, ::group-off}`
  expect converted(each(`{n:,}`, `{n:,d}`)) == `{n, number, ::precision-unlimited}`
  expect converted(`{n:.2f}`) == `{n, number, ::.00 group-off}`
  expect converted(`{n:,f}`) == `{n, number, ::.000000}`
}

test "what's malformed, or has no equivalent, is refused" {
  text = each(
    `{`,
    `{a`,
    `}`,
    `{a.b}`,
    `{a[0]}`,
    `{a!r}`,
    `{a:>5}`,
    `{a:x}`,
    `{a:{b}}`,
    `{} {0}`,
    `{0} {}`,
    `{9223372036854775807}`,
  )
  expect parse(text) fails Unconvertible { .. }
}

test "a number that's only grouped keeps its decimals" {
  expect converted(`{price:,}`) == `{price, number, ::precision-unlimited}`
}
