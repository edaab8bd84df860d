// Takes one old catalog from its bytes to its converted messages.
import json
import ./conversion { Conversion }
import ./formula { Formula }
import ./header
import ./language_code
import ./po { Catalog, Entry }
import ./settings { Settings }
import ./survey { Survey, Undecided }

pub data Job {
  file_name: Text,
  code: Text,
  // Whether the command line names that code, by --language or in the catalog's path.
  is_code_named: Bool,
  // There's only a survey if the catalog has plural messages.
  survey: Survey?,
  conversion: Conversion,
  // Only filling needs the catalog's entries, so this is none unless that's asked for.
  entries: List<Entry>?,
}

// Its entries were kept, and each of its approved messages has an approved translation among them.
pub spec fn Job.is_fillable(self) -> Bool {
  @entries is some(entries)
    and every approved in @conversion.approved { po.approves(entries, approved.key) }
}

// A mistake that keeps the whole catalog from being converted.
pub data Failed { reason: Text }

pub fn run(file_name: Str, bytes: [u8], settings: Settings) -> Job {
  claim if succeeds {
    po.parse(bytes) returns catalog
      and result.conversion.is_made_from(
        catalog.entries, result.survey, settings.options, settings.template,
      )
  }

  claim if succeeds
      and settings.template is some(template)
      and template.options == settings.options {
    result.conversion.follows(template)
  }

  // No draft's key is among the approved messages.
  claim if succeeds and po.parse(bytes) returns catalog {
    every entry in catalog.entries {
      if entry.flags.has("fuzzy") {
        every approved in result.conversion.approved { approved.key != po.key_of(entry) }
      }
    }
  }

  // It has what filling needs.
  claim if succeeds and settings.fills_varieties {
    po.parse(bytes) returns catalog and result.entries == catalog.entries and result.is_fillable()
  }

  // The survey has the catalog's formula, its language's rules and the user's limits.
  claim if succeeds and po.parse(bytes) returns catalog {
    if result.survey is some(survey) {
      survey.formula == formula.parse(catalog.field("Plural-Forms") else formula.default_header)
        and survey.rules == settings.rules.for_code(result.code)
        and survey.limits == settings.limits
    } else {
      every entry in catalog.entries {
        entry.source_plural is none or entry.forms.all(form => form.size == 0)
      }
    }
  }

  catalog = po.parse(bytes) catch e { fail Failed { reason: "line {e.line}: {e.reason}" } }
  code = code_of(catalog, settings)
  survey: Survey? = if conversion.needs_survey(catalog.entries) {
    survey_of(catalog, code, settings)
  } else {
    none
  }

  converted = conversion.convert(catalog.entries, survey, settings.options, settings.template)
  entries: List<Entry>? = if settings.fills_varieties { take catalog.entries } else { none }
  is_code_named = settings.code is not none or names_code(file_name, code)
  Job { file_name, code, is_code_named, survey, conversion: converted, entries }
}

// As both po/de.po and locale/de/LC_MESSAGES/app.po do for de.
fn names_code(path: Str, code: Str) -> Bool { path.trim_suffix(".po").split('/').has(code) }

fn code_of(catalog: Catalog, settings: Settings) -> Text {
  code: Text = if settings.code is some(given) {
    given
  } else {
    catalog.field("Language")
      else fail Failed { reason: "there's no Language header; use --language" }
  }

  if not language_code.is_valid(code) {
    fail Failed { reason: "{json.quote(code)} isn't a language code" }
  }

  code
}

fn survey_of(catalog: Catalog, code: Str, settings: Settings) -> Survey {
  old_rules = header.formula_of(catalog) catch e {
    fail Failed { reason: "Plural-Forms: {e.reason}" }
  }

  survey_for(old_rules, code, settings)
}

pub fn survey_for(old_rules: Formula, code: Str, settings: Settings) -> Survey {
  claim if succeeds {
    result.formula == old_rules
      and result.rules == settings.rules.for_code(code)
      and result.limits == settings.limits
  }

  new_rules = settings.rules.for_code(code)
    else fail Failed { reason: "the rules file has nothing for {code}" }

  Survey.new(old_rules, new_rules, settings.limits) catch Undecided { count, overlap } {
    reason = if overlap is some(both) {
      "the rules for {code} put count {count} in both {both.first.name} and {both.second.name}"
    } else {
      "Plural-Forms: at count {count}, the formula divides by zero or goes beyond nplurals"
    }

    fail Failed { reason }
  }
}
