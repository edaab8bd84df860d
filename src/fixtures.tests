// Formulas and conditions that several modules' tests use.
import ./formula
import ./rules
import ./survey { Limits, Survey }

pub const russian_header = "nplurals=3; plural=n%10==1 && n%100!=11 ? 0 : "
  + "n%10>=2 && n%10<=4 && (n%100<10 || n%100>=20) ? 1 : 2;"

pub const rules_file = """
  \{
    "de": \{"one": "i = 1 and v = 0"},
    "en": \{"one": "i = 1 and v = 0"},
    "fr": \{"one": "i = 0,1", "many": "e = 0 and i != 0 and i % 1000000 = 0 and v = 0"},
    "ja": \{},
    "ru": \{
      "one": "v = 0 and i % 10 = 1 and i % 100 != 11",
      "few": "v = 0 and i % 10 = 2..4 and i % 100 != 12..14",
      "many": "v = 0 and i % 10 = 0 or v = 0 and i % 10 = 5..9 or v = 0 and i % 100 = 11..14"
    },
    "overlapping": \{"one": "n = 1..3", "few": "n = 3..4"}
  }
  """

pub fn survey_of(
  header: Str,
  code: Str,
  max_count: Size = 200,
  max_exceptions: Size = 3,
) -> Survey {
  conditions = rules.parse_file(rules_file).for_code(code) else panic("no such fixture")
  Survey.new(formula.parse(header), conditions, Limits { max_count, max_exceptions })
}
