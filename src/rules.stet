// The new catalogs' way to pick a wording: named categories, with conditions that the user supplies
// for each language.
import json
import ./condition { Condition }

pub type Category = zero | one | two | few | many | other

// One language's conditions. `other` has none, and takes the counts that are left.
pub type Rules { conditions: List<(Category, Condition)> }

pub type RulesFile { by_language: Map<Text, Rules> }

pub data Invalid { reason: Text }

// Two conditions hold for one count, so there's no telling which the new system would pick.
pub data Overlap { first: Category, second: Category }

// Reads {"de": {"one": "n = 1"}}, or CLDR's plurals.json, which has the same inside a wrapper.
pub fn parse_file(source: [u8]) -> RulesFile {
  var by_language = Map<Text, Rules>()
  {
    document = json.parse(source)
    root = document.root()
    languages = if root.get("supplemental") is some(cldr) {
      cldr.at("plurals-type-cardinal")
    } else {
      root
    }

    for language in languages.entries() {
      tag = comparable_tag(language.name)
      if by_language.has(tag) { fail Invalid { reason: "{language.name} is listed twice" } }
      by_language[tag] = parse_rules(language.name, language.value)
    }
  } catch json.Error(error) {
    fail Invalid { reason: "{error}" }
  }

  RulesFile { by_language }
}

// Falls back from a variety to its language, as from pt_BR to pt, or from sr@latin to sr.
pub fn RulesFile.for_language(self, language: Str) -> Rules? {
  var tag = comparable_tag(language)
  loop {
    if @by_language.get(tag) is some(rules) { return rules }
    tag.truncate(try tag.find_last('-'))
  }
}

pub fn Rules.category_for(self, count: Size) -> Category {
  var found = Category.other
  for (category, condition) in @conditions {
    if not condition.holds(count) { continue }
    if found != :other { fail Overlap { first: found, second: category } }
    found = category
  }

  found
}

// Turns a locale such as sr_RS.UTF-8@latin into sr-rs-latin.
fn comparable_tag(language: Str) -> Text {
  language.split('@').map(part => "{part.cut('.').0}").join("-").lower_ascii().replace("_", "-")
}

fn parse_rules(language: Str, node: json.Node) -> Rules {
  var conditions = List<(Category, Condition)>()
  for member in node.entries() {
    place = "{language}, {member.name}"
    category = Category.from_name(member.name.trim_prefix("pluralRule-count-"))
      else fail Invalid { reason: "{place}: a category is zero, one, two, few, many or other" }

    text = member.value.text()
    if category == :other {
      if condition.without_samples(text).is_blank() { continue }
      fail Invalid {
        reason: "{place}: this takes the counts that are left, so it can't have a condition",
      }
    }

    parsed = condition.parse(text) catch e {
      fail Invalid { reason: "{place}: {e.message} at column {e.column}" }
    }

    conditions.push((category, parsed))
  }

  Rules { conditions }
}
