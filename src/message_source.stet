// Works out from an entry's flags and source text which values the app passes, and how.
part of message

// What an entry's flags and source text say about its translations.
pub data Source {
  syntax: Syntax,
  // The source text's placeholders, whose values are all that the app passes.
  offered: List<Placeholder>,
  // The app has to pass these as numbers, and the integers among them as whole ones.
  numbers: List<Argument>,
  integers: List<Argument>,
  // The placeholder that shows a plural message's count, and the name that the count is passed by.
  count: Argument?,
  count_name: Name,
}

pub fn source_of(entry: Entry, options: Options) -> Source {
  claim if succeeds { result.syntax == syntax.of(entry, options.unflagged) }
  claim if succeeds { has_distinct_names(result.offered) }

  // Unless the user asks for a guess, no placeholder is taken for the count or shares its name.
  claim if succeeds and not options.guess_count {
    result.count is none
      and every offered in result.offered { offered.argument != :named(result.count_name) }
  }

  // It offers all of the plural source text's placeholders, or a plain one's, and invents none.
  claim if succeeds {
    result.syntax.parse(entry.source) returns own
      and result.syntax.parse(entry.source_plural else entry.source) returns other
      and (every part in other.parts { result.offered.has(part.placeholder) })
      and every offered in result.offered {
        (own.parts + other.parts).any(part => part.placeholder == offered)
      }
  }

  // The integers are those that the source text shows as such, and the count.
  claim if succeeds {
    every argument: Argument {
      result.integers.has(argument)
        == (result.offered.any(
          offered => offered.argument == argument and offered.style is :integer(_)
        ) or (entry.source_plural is not none and argument == :named(result.count_name)))
    }
  }

  // The numbers are the integers, and those that the source text shows with all of their decimals.
  claim if succeeds {
    every argument: Argument {
      result.numbers.has(argument)
        == (result.integers.has(argument)
          or result.offered.any(
            offered => offered.argument == argument and offered.style is :unrounded(_)
          ))
    }
  }

  // It's only refused if its syntax is unknown, a source text can't be read, or two names clash.
  claim if syntax.of(entry, options.unflagged) returns known
      and known.parse(entry.source) returns own
      and known.parse(entry.source_plural else entry.source) returns other
      and has_distinct_names(
        own.parts.map(part => part.placeholder) + other.parts.map(part => part.placeholder)
      ) {
    succeeds
  }

  source_in(syntax_of(entry, options), entry.source, entry.source_plural, options)
}

// This isn't given the entry's forms, so it's the same in every language.
fn source_in(syntax: Syntax, source: Text, source_plural: Text?, options: Options) -> Source {
  singular = parse(syntax, source)
  plural = if source_plural is some(text) { parse(syntax, text) } else { Wording {} }
  offered = offered_placeholders(singular, plural)
  check_names(offered)

  count = if options.guess_count {
    count_argument(as_whole(singular), as_whole(plural))
  } else {
    none
  }

  count_name: Name = if count is some(:named(name)) { name } else { free_count_name(offered) }
  var integers = shown_as(offered, style => style is :integer(_))
  if source_plural is not none { integers.push(:named(count_name)) }
  numbers = integers + shown_as(offered, style => style is :unrounded(_))

  Source { syntax, offered, numbers, integers, count, count_name }
}

const usual_count_name = "count"

// Even a placeholder that's named count may show some other number.
fn free_count_name(offered: [Placeholder]) -> Name {
  claim every placeholder in offered { placeholder.argument != :named(result) }

  var name: Name = usual_count_name
  while offered.any(placeholder => placeholder.argument == :named(name)) { name = name + "_" }
  name
}

fn syntax_of(entry: Entry, options: Options) -> Syntax {
  syntax.of(entry, options.unflagged) catch unknown {
    reason = match unknown {
      :unsupported(flag) => "{flag} placeholders aren't supported"
      :unlike_c(flag, start) => "{flag}'s %{start} has no equivalent"
      :conflicting => "its format flags contradict each other"
      :unclear =>
        "it has no format flag, and its placeholders are unclear; add a flag or use --unflagged"
    }

    fail Unfaithful { reason }
  }
}

fn parse(syntax: Syntax, text: Str) -> Wording {
  syntax.parse(text) catch Unconvertible { written } {
    fail Unfaithful { reason: "the placeholder {json.quote(written)} has no equivalent" }
  }
}

// A singular such as "One file in %s" may number its placeholders differently, so the plural's win.
fn offered_placeholders(singular: Wording, plural: Wording) -> List<Placeholder> {
  in_plural = plural.placeholders()
  in_plural + singular.placeholders().filter(own => {
    own.argument is :named(_) or not in_plural.any(other => other.argument == own.argument)
  })
}

// A position becomes a name such as arg1, which the source text may have given to another value.
fn check_names(offered: [Placeholder]) {
  claim succeeds == has_distinct_names(offered)

  for placeholder in offered {
    if placeholder.argument is not :position(_) { continue }

    name = placeholder.argument.new_name()
    if offered.any(other => other.argument is :named(taken) and taken == name) {
      fail Unfaithful { reason: "two of its placeholders would both be called {name}" }
    }
  }
}

// A catalog doesn't say which placeholder shows the count. So this is only a guess, and it's wrong
// for "Line %d has an error" and "Line %d has errors".
fn count_argument(singular: Wording, plural: Wording) -> Argument? {
  named_count = Argument.named(usual_count_name)
  if plural.parts.any(part => part.placeholder.argument == named_count) { return named_count }

  [number] = plural.parts.filter(part => part.placeholder.style is :integer(_)) else return none

  // The count is followed by what it counts: "%d file" changes, where "Error in line %d" doesn't.
  is_counting = not singular.parts.has(number) or (singular == plural and plural.parts.size == 1)
  if is_counting { number.placeholder.argument } else { none }
}

// A count is whole, so for it {n:,} is the same as {n:,d}.
fn as_whole(take wording: Wording) -> Wording {
  for edit part in wording.parts {
    if part.placeholder.style is :unrounded(is_grouped) {
      part.placeholder.style = :integer(is_grouped)
    }
  }

  wording
}

fn shown_as(offered: [Placeholder], is_wanted: fn(Style) -> Bool) -> List<Argument> {
  offered
    .filter(placeholder => is_wanted(placeholder.style))
    .map(placeholder => placeholder.argument)
}
