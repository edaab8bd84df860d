// Works out what the app has to pass for a message, whichever language it's shown in.
part of message

pub type Kind = text | number

// `count` is the name that a plural message's count is passed by.
pub data Call { count: Text?, arguments: Map<Text, Kind> }

pub fn call_of(entry: Entry, options: Options) -> Call {
  source = source_of(self_translated(entry), options)
  if entry.source_plural is none {
    return Call { count: none, arguments: arguments_of(source, :alone) }
  }

  Call { count: source.count_name, arguments: arguments_of(source, :in_plural(source.count)) }
}

fn arguments_of(source: Source, place: Place) -> Map<Text, Kind> {
  Map.of(
    source.offered.filter(offered => not place.has_as_count(offered)),
    offered => (offered.argument.new_name(), passed_as(offered.argument, source)),
  )
}

fn passed_as(argument: Argument, source: Source) -> Kind {
  if source.integers.has(argument) or is_decimal(argument, source.offered) {
    :number
  } else {
    :text
  }
}
