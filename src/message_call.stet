// Works out what the app has to pass for a message, whichever language it's shown in.
part of message

pub type Kind = text | number

// `count` is the name that a plural message's count is passed by.
pub data Call { count: Text?, arguments: Map<Text, Kind> }

pub fn call_of(entry: Entry, options: Options) -> Call {
  claim if succeeds { is_call_for(result, entry, options) }

  source = source_of(self_translated(entry), options)
  if entry.source_plural is none {
    return Call { count: none, arguments: arguments_of(source, :alone) }
  }

  Call { count: source.count_name, arguments: arguments_of(source, :in_plural(source.count)) }
}

fn arguments_of(source: Source, place: Place) -> Map<Text, Kind> {
  proved require has_distinct_names(source.offered)
  claim lists_arguments(result, source, place)

  var arguments = Map<Text, Kind>()
  for at, offered in source.offered {
    invariant every done in source.offered[..at] {
      place.has_as_count(done) or lists(arguments, done.argument, source)
    }

    if place.has_as_count(offered) { continue }

    // No other value has this name, so this can't change the kind of an earlier one.
    arguments[offered.argument.new_name()] = passed_as(offered.argument, source)
  }

  arguments
}

fn passed_as(argument: Argument, source: Source) -> Kind {
  if source.value_of(argument) is :text { :text } else { :number }
}

// ICU takes the count by the call's name, and no branch uses anything but the call's arguments.
pub spec fn answers_to(text: Text, call: Call) -> Bool {
  count_name = call.count else return uses_only(text, false, call.arguments)
  branches_in(text, count_name) is some(branches)
    and every branch in branches { uses_only(branch.message, true, call.arguments) }
}

spec fn uses_only(message: [u8], is_in_plural: Bool, arguments: Map<Text, Kind>) -> Bool {
  is_complete(message, is_in_plural)
    and every piece in icu_model.reading(message, is_in_plural).pieces {
      is_passed(piece, arguments)
    }
}

spec fn is_passed(piece: Piece, arguments: Map<Text, Kind>) -> Bool {
  piece is not :argument(inside) or any name, kind in arguments {
    match kind {
      :text => inside == name
      :number => (name + ", number, ").is_prefix_of(inside)
    }
  }
}

pub spec fn answers_every_call(text: Text, entry: Entry, options: Options) -> Bool {
  every call: Call {
    if is_call_for(call, entry, options) { answers_to(text, call) }
  }
}

// The call follows from the entry's flags and source texts, whatever its forms are.
pub spec fn is_call_for(call: Call, entry: Entry, options: Options) -> Bool {
  chosen = syntax.chosen_for(entry.flags, entry.source, entry.source_plural, options.unflagged)
  source_in(chosen, entry.source, entry.source_plural, options) returns source
    and is_call_from(call, source, entry.source_plural is not none)
}

spec fn is_call_from(call: Call, source: Source, is_plural: Bool) -> Bool {
  if is_plural {
    call.count == source.count_name
      and lists_arguments(call.arguments, source, :in_plural(source.count))
  } else {
    call.count is none and lists_arguments(call.arguments, source, :alone)
  }
}

// It has each of the source text's placeholders that doesn't become `#`, and nothing else.
spec fn lists_arguments(arguments: Map<Text, Kind>, source: Source, place: Place) -> Bool {
  (every offered in source.offered {
    place.has_as_count(offered) or lists(arguments, offered.argument, source)
  })
    and every name, _ in arguments {
      any offered in source.offered {
        not place.has_as_count(offered) and name == icu.name_of(offered.argument)
      }
    }
}

spec fn lists(arguments: Map<Text, Kind>, argument: Argument, source: Source) -> Bool {
  any name, kind in arguments {
    name == icu.name_of(argument) and kind == passed_as(argument, source)
  }
}

// Whichever call is made from the source text, the message uses nothing else.
spec fn keeps_to(message: [u8], source: Source, place: Place) -> Bool {
  every arguments: Map<Text, Kind> {
    if lists_arguments(arguments, source, place) {
      uses_only(message, place is :in_plural(_), arguments)
    }
  }
}

// A form can only use the source text's placeholders, and writes each as the same kind.
proof fn form_keeps_to(
  message: [u8],
  parsed: Wording,
  written: Wording,
  source: Source,
  place: Place,
) {
  require shows(message, place is :in_plural(_), icu.pieces_of(written, place))
  require written.parts.size == parsed.parts.size
  require every at, part in parsed.parts {
    is_offered(part.placeholder, source)
      and written.parts[at].placeholder == as_written(part.placeholder, source)
  }

  claim keeps_to(message, source, place)

  prove every arguments: Map<Text, Kind> {
    if lists_arguments(arguments, source, place) {
      uses_only(message, place is :in_plural(_), arguments)
    }
  } by {
    prove every at, part in written.parts {
      is_passed(icu.piece_of(part.placeholder, place), arguments)
    } by {
      placeholder_is_passed(parsed.parts[at].placeholder, source, place, arguments)
    }
  }
}

proof fn placeholder_is_passed(
  used: Placeholder,
  source: Source,
  place: Place,
  arguments: Map<Text, Kind>,
) {
  require lists_arguments(arguments, source, place)
  require is_offered(used, source)
  claim is_passed(icu.piece_of(as_written(used, source), place), arguments)

  prove place.has_as_count(used) or lists(arguments, used.argument, source)
  prove (passed_as(used.argument, source) is :text)
    == (as_written(used, source).style is :text | :character)
}
