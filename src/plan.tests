import ./drawn { Row, Small }
import ./fixtures { russian_header, survey_of }
import ./formula
import ./rules
import ./survey { Limits }

const three: List<Text> = ["a", "b", "c"]

fn plain(form: Size) -> Choice { Choice { form, exceptions: [] } }

test "rules that agree need no exceptions, however the forms are numbered" {
  expect make(survey_of(russian_header, "ru"), three) == Plan {
    categories: Map.of_pairs([
      (Category.one, plain(0)),
      (Category.few, plain(1)),
      (Category.many, plain(2)),
    ]),
    fallback: 2,
  }

  expect make(survey_of("nplurals=2; plural=n == 1", "en"), three).categories[:one] == plain(1)
}

test "in a tie, the lower count becomes the exception" {
  expect make(survey_of("nplurals=2; plural=n != 1", "fr"), three).categories[:one]
    == Choice { form: 0, exceptions: [Exception { count: 0, form: 1 }] }
}

test "a category may have as many exceptions as the limit, and no more" {
  czech = "nplurals=3; plural=n == 1 ? 0 : n >= 2 && n <= 4 ? 1 : 2"
  expect make(survey_of(czech, "en", max_exceptions: 3), three).categories[:other].exceptions.size
    == 3
  expect make(survey_of(czech, "en", max_exceptions: 2), three) fails TooManyExceptions {
    category: :other,
    needed: 3,
    count: 2,
    usual_count: 0,
  }
}

test "forms with the same wording need no exceptions" {
  expect make(survey_of(russian_header, "ja", max_exceptions: 0), [
    "a", "a", "a",
  ]).categories[:other].exceptions == []
}

test "the reported count shows the lasting difference, and not a single stray one" {
  header = "nplurals=3; plural=n == 0 ? 0 : n % 10 == 5 ? 1 : 2"
  expect make(survey_of(header, "ja"), three) fails TooManyExceptions {
    needed: 21,
    count: 5,
    usual_count: 1,
    ..,
  }
}

const row_categories: [Category; 3] = [:one, :few, :other]

// Gives count i the form and the category of rows[i].
fn survey_of_rows(rows: [Row], max_exceptions: Size) -> Survey {
  file = rules.parse_file(drawn.rules_for(rows))
  conditions = file.for_code("xx") else panic("it was just written")
  Survey.new(formula.parse(drawn.header_for(rows)), conditions, Limits {
    max_count: rows.size - 1,
    max_exceptions,
  })
}

test "a plan is found whenever there is one, with the fewest exceptions" (
  rows: [Row; 9],
  texts: [Small; 3],
  limit: Small,
) {
  wordings = texts.map(text => "{text}")
  var fewest = List<Int>()
  for category in 0..3 {
    shown = rows.filter(row => row.category == category).map(row => texts[row.form])
    fewest.push([0, 1, 2].map(usual => shown.count(text => text != usual)).min() else 0)
  }

  if fewest.any(needed => needed > limit) {
    expect make(survey_of_rows(rows, limit), wordings) fails TooManyExceptions { .. }
    return
  }

  plan = make(survey_of_rows(rows, limit), wordings)
  for count, row in rows {
    choice = plan.categories[row_categories[row.category]]
    form = choice.exceptions.first_where(each => each.count == count)?.form else choice.form
    expect wordings[form] == wordings[row.form]
    expect choice.exceptions.size == fewest[row.category]
  }
}
