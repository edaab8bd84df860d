fn counts_below_30(text: Str) -> List<Int> {
  condition = parse(text)
  var counts = List<Int>()
  for count in 0..30 {
    if condition.holds(count) { counts.push(count) }
  }

  counts
}

test "ranges, lists and remainders" {
  expect counts_below_30("n = 1") == [1]
  expect counts_below_30("i = 0,2..4, 9") == [0, 2, 3, 4, 9]
  expect counts_below_30("n != 1..28") == [0, 29]
  expect counts_below_30("v = 0 and i % 10 = 2..4 and i % 100 != 12..14") == [2, 3, 4, 22, 23, 24]
}

test "`and` binds tighter than `or`" {
  expect counts_below_30("n = 1 or n = 2..5 and n % 2 = 0 or n = 9") == [1, 2, 4, 9]
}

test "a whole count has no decimals and no exponent" {
  operand = each("v", "w", "f", "t", "c", "e")
  expect counts_below_30("{operand} != 0") == []
  expect counts_below_30("{operand} = 0 and n = 7") == [7]
}

test "the older spellings, and samples" {
  expect counts_below_30("n mod 10 is 1 and n is not 11") == [1, 21]
  expect counts_below_30("n within 0..4 and n not in 1..2 and n not within 4..9") == [0, 3]
  expect counts_below_30("n in 1..2 @integer 1, 2 @decimal 1.0~1.5, …") == [1, 2]
}

test "a broken condition is refused" {
  text = each("", "n", "x = 1", "n == 1", "n > 1", "n = 1 and", "n % 0 = 1", "n = 4..2", "n = 1.5")
  expect parse(text) fails scan.ParseError { .. }
}
