import ./icu

fn converted(text: Str) -> Text { icu.write(parse(text), :alone) }

test "placeholders are numbered in order, unless they say which they are" {
  expect converted("%s likes %s.") == `{arg1} likes {arg2}.`
  expect converted("%2$s, %1$s, %2$s") == `{arg2}, {arg1}, {arg2}`
  expect converted("%(user_1)s") == `{user_1}`
}

test "a doubled percent sign is one, and takes no argument" {
  expect converted("%%s %s%% %s") == `%s {arg1}% {arg2}`
}

test "numbers keep their precision and grouping" {
  expect converted(each("%d", "%i", "%lu", "%zu", "%lld", "%Id", "%<PRIu64>", "%1$d"))
    == `{arg1, number, ::group-off}`
  expect converted("%'d") == `{arg1, number, ::precision-unlimited}`
  expect converted("%f") == `{arg1, number, ::.000000 group-off}`
  expect converted("%'.1f") == `{arg1, number, ::.0}`
}

test "what ICU can't show in the same way is refused" {
  placeholder = each(
    "%5d",
    "%02d",
    "%-8s",
    "%.3s",
    "%.*s",
    "%+d",
    "%x",
    "%<PRIx64>",
    "%g",
    "%5.2f",
    "%r",
    "%m",
    "%.1000f",
  )
  expect parse("a {placeholder} b") fails Unconvertible { written: placeholder }
}

test "a malformed placeholder is refused" {
  text = each(
    "100%",
    "100% sure",
    "%é",
    "%0$s",
    "%()s",
    "%(1)s",
    "%(a b)s",
    "%(a",
    "%<PRIu64",
    "%s %1$s",
    "%(a)s %s",
  )
  expect parse(text) fails Unconvertible { .. }
}
