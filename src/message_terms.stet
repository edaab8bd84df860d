// What the claims about a message mean. None of this is built.
part of message

// ICU shows the translation's own text and placeholders.
pub spec fn keeps_plain_wording(text: Text, entry: Entry, options: Options) -> Bool {
  source_of(entry, options) returns source
    and entry.forms.get(0) is some(form)
    and shows_form(text, form, source, :alone)
}

// At every checked count, ICU takes a branch that shows the form that the old formula picks.
pub spec fn keeps_plural_wording(
  text: Text,
  entry: Entry,
  survey: Survey,
  options: Options,
) -> Bool {
  source_of(entry, options) returns source
    and branches_in(text, source.count_name) is some(branches)
    and every count in 0..survey.limits.max_count + 1 {
      pick_for(survey.formula, survey.rules, count) is some(pick)
        and entry.forms.get(pick.form) is some(form)
        and branch_for(branches, count, pick.category) is some(branch)
        and shows_form(branch.message, form, source, :in_plural(source.count))
    }
}

// At every count, whatever its category, ICU shows what gettext did with no translation.
pub spec fn keeps_source_wording(text: Text, entry: Entry, options: Options) -> Bool {
  source_of(self_translated(entry), options) returns source
    and if entry.source_plural is some(plural) {
      branches_in(text, source.count_name) is some(branches)
        and branches.size == 2
        and branches[0].selector == :exact(1)
        and branches[1].selector == :category(:other)
        and every count: Size, category: Category {
          branch_for(branches, count, category) is some(branch)
            and shows_form(
              branch.message,
              if count == 1 { entry.source } else { plural },
              source,
              :in_plural(source.count),
            )
        }
    } else {
      shows_form(text, entry.source, source, :alone)
    }
}

// There's no reason to leave the entry's source text out.
pub spec fn has_convertible_source(entry: Entry, options: Options) -> Bool {
  source_of(self_translated(entry), options) returns source
    and is_usable(entry.source, source)
    and (entry.source_plural is not some(plural) or is_usable(plural, source))
}

spec fn shows_form(message: [u8], form: Text, source: Source, place: Place) -> Bool {
  source.syntax.parse(form) returns parsed and any written: Wording {
    is_rewritten(written, parsed, source)
      and shows(message, place is :in_plural(_), icu.pieces_of(written, place))
  }
}

// It has the same text, and each placeholder in its place.
spec fn is_rewritten(written: Wording, parsed: Wording, source: Source) -> Bool {
  written.start == parsed.start
    and written.parts.size == parsed.parts.size
    and every at, part in parsed.parts {
      written.parts[at] == Part { ..part, placeholder: as_written(part.placeholder, source) }
    }
}

// A plain placeholder becomes an ungrouped number if its value is one, and any other stays as it
// is.
spec fn as_written(used: Placeholder, source: Source) -> Placeholder {
  match (used.style, known_value(used.argument, source)) {
    (:text, :integer) => Placeholder { ..used, style: :integer(false) }
    (:text, :unrounded) => Placeholder { ..used, style: :unrounded(false) }
    else => used
  }
}

spec fn known_value(argument: Argument, source: Source) -> Value {
  if source.count == argument
      or source.offered.any(
        offered => offered.argument == argument and offered.style is :integer(_)
      ) {
    :integer
  } else if source.offered.any(
    offered => offered.argument == argument and offered.style is :unrounded(_)
  ) {
    :unrounded
  } else if source.offered.any(
    offered => offered.argument == argument and offered.style is :decimal(_, _)
  ) {
    :decimal
  } else {
    :text
  }
}

// There's no reason to leave the entry out. `survey` is only used for a plural one.
pub spec fn is_convertible(entry: Entry, survey: Survey?, options: Options) -> Bool {
  source_of(entry, options) returns source
    and if entry.source_plural is none {
      entry.forms.get(0) is some(form) and is_usable(form, source)
    } else {
      survey is some(surveyed)
        and is_finished(entry, surveyed)
        and (every pick, _ in surveyed.groups { is_usable(entry.forms[pick.form], source) })
        and every category: Category {
          any form: Text {
            misfits(surveyed, entry.forms, category, form) <= surveyed.limits.max_exceptions
          }
        }
    }
}

spec fn is_finished(entry: Entry, survey: Survey) -> Bool {
  entry.forms.get(0) is some(first) and first.size > 0 and every pick, _ in survey.groups {
    entry.forms.get(pick.form) is some(form) and form.size > 0
  }
}

spec fn is_usable(form: Text, source: Source) -> Bool {
  source.syntax.parse(form) returns wording
    and every part in wording.parts { is_offered(part.placeholder, source) }
}

// The placeholder is one of the source text's, and shows no number as a character and no decimal
// as text.
spec fn is_offered(used: Placeholder, source: Source) -> Bool {
  (any offered in source.offered {
    offered.argument == used.argument and kind_of(offered.style) == kind_of(used.style)
  })
    and (used.style is not :character or known_value(used.argument, source) is :text)
    and (used.style is not :text or known_value(used.argument, source) is not :decimal)
}

spec fn kind_of(style: Style) -> Style {
  match style {
    :text | :character => :text
    :integer(_) | :unrounded(_) => :integer(false)
    :decimal(_, _) => :decimal(0, false)
  }
}

spec fn has_distinct_names(placeholders: [Placeholder]) -> Bool {
  every one in placeholders {
    every other in placeholders {
      if one.argument is :position(position) and other.argument is :named(name) {
        name != "arg" + signed_decimal(position)
      }
    }
  }
}

spec fn names_number(reason: [u8], problem: TooManyExceptions) -> Bool {
  (
    "category "
      + problem.category.name
      + " would need "
      + decimal_with_commas(problem.needed)
      + " exception"
  ).is_prefix_of(reason)
}

// Forms that were the same are still the same.
spec fn keeps_likeness(forms: [Text], wordings: [Text], survey: Survey) -> Bool {
  every one, _ in survey.groups {
    every other, _ in survey.groups {
      if forms.get(one.form) == forms.get(other.form) {
        wordings.get(one.form) == wordings.get(other.form)
      }
    }
  }
}

// Converting the forms can make more of them alike, but never fewer, so it adds no exceptions.
proof fn needs_no_more(
  forms: [Text],
  wordings: [Text],
  survey: Survey,
  category: Category,
  form: Text,
  least: Int,
) {
  require keeps_likeness(forms, wordings, survey)
  require every pick, _ in survey.groups { pick.form < wordings.size }
  require every wording: Text { least <= misfits(survey, wordings, category, wording) }
  claim least <= misfits(survey, forms, category, form)

  entries = survey.groups.entry_list()
  wording = if entries.first_where(entry => forms.get(entry.key.form) == form) is some(found) {
    wordings[found.key.form]
  } else {
    form
  }

  // Both numbers are sums over the same groups, and can be compared a group at a time.
  groups_add_up(survey, pick => pick.category == category and wordings.get(pick.form) != wording)
  groups_add_up(survey, pick => pick.category == category and forms.get(pick.form) != form)
}
