// Finds the formula that gettext used, in a header that may have none or several.
import ./formula
import ./po

// Libraries look for the formula in different ways, so each has to find the same one.
pub fn formula_of(catalog: po.Catalog) -> formula.Formula {
  stated = formula.parse(plural_forms(catalog))
  for field in catalog.fields("Plural-Forms") {
    // Python's takes the last line, but can't load the catalog at all if that one is broken.
    other = formula.parse(field) catch formula.Invalid(_) { continue }
    if other != stated {
      fail formula.Invalid { reason: "the header has two different formulas" }
    }
  }

  if (formula.found_by_c(catalog.header) else formula.parse(formula.default_header)) != stated {
    fail formula.Invalid {
      reason: "C's gettext wouldn't use this formula; write it just once, as nplurals=N; plural=FORMULA;",
    }
  }

  stated
}

// C's gettext finds a formula anywhere in the header, even after a missing line break, while
// Python's would use the default. So there's no telling what such a catalog showed.
fn plural_forms(catalog: po.Catalog) -> Text {
  if catalog.field("Plural-Forms") is some(field) { return field }
  if catalog.header.contains("nplurals=") and catalog.header.contains("plural=") {
    fail formula.Invalid { reason: "the header has a formula, but no line begins with this name" }
  }

  formula.default_header
}
