// Works out from an entry's flags and source text which values the app passes, and how.
part of message

// What an entry's flags and source text say about its translations.
pub data Source {
  syntax: Syntax,
  // The source text's placeholders, whose values are all that the app passes.
  offered: List<Placeholder>,
  // The placeholder that shows a plural message's count, and the name that the count is passed by.
  count: Argument?,
  count_name: Name,
}

// What's known about a value that the app passes. All but text are numbers.
type Value =
  | text       // Nothing says that it's a number.
  | integer    // It's the count, or the source text shows it as an integer.
  | unrounded  // Otherwise, the source text shows it with all of its decimals.
  | decimal    // Otherwise, the source text shows it with a fixed number of them.

fn Source.value_of(self, argument: Argument) -> Value {
  claim result == known_value(argument, self)

  if @count == argument { return :integer }

  var value = Value.text
  for offered in @offered {
    match offered.style {
      :integer(_) if offered.argument == argument => return :integer
      :unrounded(_) if offered.argument == argument => value = :unrounded
      :decimal(_, _) if offered.argument == argument and value is :text => value = :decimal
      else => {}
    }
  }

  value
}

pub fn source_of(entry: Entry, options: Options) -> Source {
  claim if succeeds { result.syntax == syntax.of(entry, options.unflagged) }
  claim if succeeds { has_distinct_names(result.offered) }

  // Unless the user asks for a guess, no placeholder is taken for the count or shares its name.
  claim if succeeds and not options.guess_count {
    result.count is none
      and every offered in result.offered { offered.argument != :named(result.count_name) }
  }

  // It offers all of the plural source text's placeholders, or a plain one's, and invents none.
  claim if succeeds {
    result.syntax.parse(entry.source) returns own
      and result.syntax.parse(entry.source_plural else entry.source) returns other
      and (every part in other.parts { result.offered.has(part.placeholder) })
      and every offered in result.offered {
        (own.parts + other.parts).any(part => part.placeholder == offered)
      }
  }

  // Only a plural message has a count, and no other placeholder has the count's name.
  claim if succeeds {
    (entry.source_plural is not none or result.count is none)
      and (result.count is not some(:named(name)) or name == result.count_name)
      and every offered in result.offered {
        offered.argument != :named(result.count_name) or result.count == offered.argument
      }
  }

  // It's only refused if its syntax is unknown, a source text can't be read, or two names clash.
  claim if syntax.of(entry, options.unflagged) returns known
      and known.parse(entry.source) returns own
      and known.parse(entry.source_plural else entry.source) returns other
      and has_distinct_names(
        own.parts.map(part => part.placeholder) + other.parts.map(part => part.placeholder)
      ) {
    succeeds
  }

  source_in(syntax_of(entry, options), entry.source, entry.source_plural, options)
}

// This isn't given the entry's forms, so it's the same in every language.
fn source_in(syntax: Syntax, source: Text, source_plural: Text?, options: Options) -> Source {
  singular = parse(syntax, source)
  plural = if source_plural is some(text) { parse(syntax, text) } else { Wording {} }
  offered = offered_placeholders(singular, plural)
  check_names(offered)

  count = if options.guess_count { count_argument(singular, plural) } else { none }
  count_name: Name = if count is some(:named(name)) { name } else { free_count_name(offered) }
  Source { syntax, offered, count, count_name }
}

const usual_count_name = "count"

// Even a placeholder that's named count may show some other number.
fn free_count_name(offered: [Placeholder]) -> Name {
  claim every placeholder in offered { placeholder.argument != :named(result) }

  var name: Name = usual_count_name
  while offered.any(placeholder => placeholder.argument == :named(name)) { name = name + "_" }
  name
}

fn syntax_of(entry: Entry, options: Options) -> Syntax {
  syntax.of(entry, options.unflagged) catch unknown {
    reason = match unknown {
      :unsupported(flag) => "{flag} placeholders aren't supported"
      :unlike_c(flag, start) => "{flag}'s %{start} has no equivalent"
      :conflicting => "its format flags contradict each other"
      :unclear =>
        "it has no format flag, and its placeholders are unclear; add a flag or use --unflagged"
    }

    fail Unfaithful { reason }
  }
}

fn parse(syntax: Syntax, text: Str) -> Wording {
  syntax.parse(text) catch Unconvertible { written } {
    fail Unfaithful { reason: "the placeholder {json.quote(written)} has no equivalent" }
  }
}

// A singular such as "One file in %s" may number its placeholders differently, so the plural's win.
fn offered_placeholders(singular: Wording, plural: Wording) -> List<Placeholder> {
  in_plural = plural.placeholders()
  in_plural + singular.placeholders().filter(own => {
    own.argument is :named(_) or not in_plural.any(other => other.argument == own.argument)
  })
}

// A position becomes a name such as arg1, which the source text may have given to another value.
fn check_names(offered: [Placeholder]) {
  claim succeeds == has_distinct_names(offered)

  for placeholder in offered {
    if placeholder.argument is not :position(_) { continue }

    name = placeholder.argument.new_name()
    if offered.any(other => other.argument is :named(taken) and taken == name) {
      fail Unfaithful { reason: "two of its placeholders would both be called {name}" }
    }
  }
}

// A catalog doesn't say which placeholder shows the count. So this is only a guess, and it's wrong
// for "Line %d has an error" and "Line %d has errors".
fn count_argument(singular: Wording, plural: Wording) -> Argument? {
  named_count = Argument.named(usual_count_name)
  if plural.parts.any(part => part.placeholder.argument == named_count) { return named_count }

  [candidate] = plural.parts.filter(part => part.placeholder.style is :integer(_) | :unrounded(_))
    else return none

  // The count is followed by what it counts: "%d file" changes, where "Error in line %d" doesn't.
  is_repeated = singular.parts.any(part => shows_count_alike(part, candidate))
  is_same_text =
    singular.start == plural.start and singular.parts.size == 1 and plural.parts.size == 1
  if not is_repeated or is_same_text { candidate.placeholder.argument } else { none }
}

// A count is whole, so for it {n:,} is the same as {n:,d}.
fn shows_count_alike(one: Part, other: Part) -> Bool {
  one.placeholder.argument == other.placeholder.argument
    and one.text == other.text
    and one.placeholder.style is :integer(is_grouped) | :unrounded(is_grouped)
    and (other.placeholder.style == :integer(is_grouped)
      or other.placeholder.style == :unrounded(is_grouped))
}
