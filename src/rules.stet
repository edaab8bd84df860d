// The new catalogs' way to pick a wording: named categories, with conditions that the user supplies
// for each language.
import json
import ./condition { Condition }
import ./language_code

pub type Category = zero | one | two | few | many | other

// One language's conditions. `other` has none, and takes the counts that are left.
pub type Rules { conditions: List<(Category, Condition)> }

pub type RulesFile { by_tag: Map<Text, Rules> }

pub data Invalid { reason: Text }

// Two conditions hold for one count, so there's no telling which the new system would pick.
pub data Overlap { first: Category, second: Category }

// Reads {"de": {"one": "n = 1"}}, or CLDR's plurals.json, which has the same inside a wrapper.
pub fn parse_file(bytes: [u8]) -> RulesFile {
  var by_tag = Map<Text, Rules>()
  {
    document = json.parse(bytes)
    root = document.root()
    languages = if root.get("supplemental") is some(cldr) {
      cldr.at("plurals-type-cardinal")
    } else {
      root
    }

    for member in languages.entries() {
      tag = language_code.comparable_tag(member.name)
      if by_tag.has(tag) { fail Invalid { reason: "{member.name} is listed twice" } }
      by_tag[tag] = parse_rules(member.name, member.value)
    }
  } catch json.Error(error) {
    fail Invalid { reason: "{error}" }
  }

  RulesFile { by_tag }
}

// Drops the code's parts from the end until it finds rules, as from pt_BR to pt. That isn't meant
// to be the order of `language_code.fallbacks_of`, and language_code.stet says why.
pub fn RulesFile.for_code(self, code: Str) -> Rules? {
  var tag = language_code.comparable_tag(code)
  loop {
    if @by_tag.get(tag) is some(rules) { return rules }
    tag.truncate(try tag.find_last('-'))
  }
}

pub fn Rules.category_for(self, count: Size) -> Category {
  var found = Category.other
  for (category, condition) in @conditions {
    if not condition.holds(count) { continue }
    if found != :other { fail Overlap { first: found, second: category } }
    found = category
  }

  found
}

fn parse_rules(code: Str, node: json.Node) -> Rules {
  var conditions = List<(Category, Condition)>()
  for member in node.entries() {
    place = "{code}, {member.name}"
    category = Category.from_name(member.name.trim_prefix("pluralRule-count-"))
      else fail Invalid { reason: "{place}: a category is zero, one, two, few, many or other" }

    text = member.value.text()
    if category == :other {
      if condition.without_samples(text).is_blank() { continue }
      fail Invalid {
        reason: "{place}: this takes the counts that are left, so it can't have a condition",
      }
    }

    parsed = condition.parse(text) catch e {
      fail Invalid { reason: "{place}: {e.message} at column {e.column}" }
    }

    conditions.push((category, parsed))
  }

  Rules { conditions }
}
