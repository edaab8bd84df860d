fn entry(source: Str, flags: Str = "") -> Entry {
  Entry { line: 1, flags: flags.words().map(flag => "{flag}"), source, forms: ["x"] }
}

test "a flag decides, whatever the text and the user's choice" {
  expect of(
    entry(
      "a",
      each("c-format", "fuzzy python-format", "possible-c-format", "c-format objc-format"),
    ),
    :plain,
  ) == :printf
  expect of(entry("%s", "no-python-format python-brace-format"), :plain) == :brace
  expect of(entry("%s", "no-c-format"), :printf) == :plain
}

test "flags that can't be followed are refused" {
  expect of(entry("%1", "qt-format"), none) fails :unsupported("qt-format")
  expect of(entry("a", "python-format python-brace-format"), none) fails :conflicting
}

test "with no flag, the source text decides if it's clear" {
  expect of(entry(each("%d files", "%(who)s", "%.2f", "100%%")), none) == :printf
  expect of(entry(each("", "100% sure", "(50%).", `{a,b}`, `{`)), none) == :plain
  expect of(Entry { ..entry("a file"), source_plural: "%d files" }, none) == :printf
}

test "an unclear source text needs the user's choice" {
  source =
    each("%Y-%m-%d", "%1 files", "%d files, 100% done", `{name}`, `{{ name }}`, `%{name}`, `{0:d}`)
  expect of(entry(source), none) fails :unclear
  expect of(entry(source), :plain) == :plain
}

test "a placeholder that's only in the translation isn't taken for text" {
  expect of(
    Entry { ..entry("byte"), source_plural: "bytes", forms: ["byte", "%u bytes"] },
    none,
  ) fails :unclear
  expect of(Entry { ..entry("50% off"), forms: ["%50 indirim"] }, none) == :plain
}

test "a placeholder is only taken for text if the user or a flag for its own syntax says so" {
  is_brace = each(false, true)
  placeholder: Text = if is_brace {
    name = each("", "0", "n", "user-name", "$n", "größe", "имя")
    style = each("", ":d", "!r", ",number", ", date, short", `, plural, other {#}`)
    "\{{name}{style}}"
  } else {
    "%{each("", "1$", "(n)")}{each("", "3", "-3", "'", ".2")}{each("d", "lu", "x", "s")}"
  }

  (own, other) = if is_brace { ("python-brace", "c") } else { ("c", "python-brace") }
  message = each(
    entry(placeholder),
    Entry { ..entry("a"), source_plural: placeholder },
    Entry { ..entry("a"), source_plural: "b", forms: ["x", placeholder] },
  )
  chosen: Syntax = if is_brace { :brace } else { :printf }
  expect of(Entry { ..message, flags: ["no-{own}-format"] }, each(none, chosen)) == :plain

  undenied = Entry { ..message, flags: [each("no-wrap", "no-{other}-format")] }
  expect of(undenied, chosen) == chosen
  guessed = of(undenied, none) catch :unclear { return }
  expect guessed == chosen
}
