import ./fixtures { rules_file }
import ./message { Options }
import ./report
import ./rules
import ./survey { Limits }

pub const plural_entry = `msgid "a" msgid_plural "b" msgstr[0] "x" msgstr[1] "y"`

pub fn job(
  header: Str,
  entries: Str = plural_entry,
  code: Text? = none,
  path: Str = "x.po",
) -> Job {
  limits = Limits { max_count: 100, max_exceptions: 1 }
  settings = Settings { rules: rules.parse_file(rules_file), code, limits, options: Options {} }

  run(path, "msgid \"\" msgstr {json.quote(header)}\n{entries}", settings)
}

test "the user's language wins over the header's" {
  expect job(each("", "Language: fr"), code: "en").code == "en"
}

test "a catalog needs a language that's safe as a file name" {
  header = each(
    "",
    "Language: ",
    "Language: ../en",
    "Language: en/x",
    "Language: .en",
    "Language: English (UK)",
  )
  expect job(header, "") fails Failed { .. }
}

test "a catalog with no plural messages needs no formula and no rules" {
  expect report.for_job(
    job("Language: xx\nPlural-Forms: nplurals=INTEGER;", `msgid "a" msgstr "b"`),
    [],
  )
    == [
      "x.po: its Language header says xx, so it goes to xx.json",
      "x.po: 1 approved, 0 drafts, 0 untranslated, 0 left out",
    ]
}

test "rules that are missing or can't be followed stop the catalog" {
  expect job("Language: xx") fails Failed { reason: "the rules file has nothing for xx" }
  expect job("Language: overlapping") fails Failed {
    reason: "the rules for overlapping put count 3 in both one and few",
  }

  expect job("Language: en\nPlural-Forms: nplurals=2;") fails Failed {
    reason: "Plural-Forms: expected plural=",
  }

  expect job("Language: en\nPlural-Forms: nplurals=2; plural=n;") fails Failed {
    reason: "Plural-Forms: at count 2, the formula divides by zero or goes beyond nplurals",
  }
}

test "a formula that's run into another header line isn't taken for the default" {
  expect job("Language: en\nMIME-Version: 1.0Plural-Forms: nplurals=2; plural=n>1;") fails Failed {
    reason: "Plural-Forms: the header has a formula, but no line begins with this name",
  }
}

test "a formula isn't followed if gettext may have used another" {
  header = each(
    "Plural-Forms: nplurals = 2; plural = n > 1;",
    "Plural-Forms: nplurals=2; plural=n>1;\nPlural-Forms: nplurals=2; plural=n!=1;",
    "X-Old: nplurals=2; plural=n>1;\nPlural-Forms: nplurals=2; plural=n!=1;",
  )

  expect job("Language: en\n{header}") fails Failed { .. }
}
