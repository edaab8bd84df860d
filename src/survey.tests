import ./fixtures { russian_header, survey_of }

test "counts are grouped by what both systems pick, up to and including the last" {
  survey = survey_of("nplurals=2; plural=n != 1", "fr", max_count: 10)
  expect survey.groups == Map.of_pairs([
    (Pick { category: :one, form: 1 }, Group { size: 1, first: 0, last: 0, counts: [0] }),
    (Pick { category: :one, form: 0 }, Group { size: 1, first: 1, last: 1, counts: [1] }),
    (Pick { category: :other, form: 1 }, Group { size: 9, first: 2, last: 10, counts: [2, 3, 4] }),
  ])
}

test "rules that agree have one group for each form" {
  expect survey_of(russian_header, "ru").groups.keys() == [
    Pick { category: :many, form: 2 },
    Pick { category: :one, form: 0 },
    Pick { category: :few, form: 1 },
  ]
}

test "a count that either system can't decide is named" {
  expect survey_of("nplurals=2; plural=n", "en") fails Undecided { count: 2, overlap: none }
  expect survey_of("nplurals=2; plural=0 / (n - 7)", "en") fails Undecided {
    count: 7,
    overlap: none,
  }

  expect survey_of("nplurals=1; plural=0", "overlapping") fails Undecided {
    count: 3,
    overlap: some(_),
  }
}
