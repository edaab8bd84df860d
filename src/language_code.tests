test "a variety's language is its code up to the first separator" {
  expect language_of(each("de_AT", "de-CH", "de@euro", "de.UTF-8", "de_AT.UTF-8@euro", "de_"))
    == "de"
  expect language_of(each("de", "deu", "de1996")) is none
}

test "only a code with an @ ending falls back on more than its language" {
  expect fallbacks_of("sr_RS@latin") == ["sr@latin", "sr_RS", "sr"]
  expect fallbacks_of("sr-RS.UTF-8@a_b@c") == ["sr@a_b@c", "sr-RS.UTF-8", "sr"]
  expect fallbacks_of(each("sr@latin", "sr@a_b@c", "sr@", "sr_RS", "sr_Latn_RS.UTF-8")) == ["sr"]
  expect fallbacks_of("sr").is_empty()
}
