test "with up to four secrets, each choice of some but not all is made once" {
  expect choices([]) == [] and choices([7]) == [] and choices([2, 7]) == [[2], [7]]
  expect choices([1, 2, 3]) == [[1], [2], [3], [1, 2], [1, 3], [2, 3]]
  four = choices([1, 2, 3, 4])
  expect Set.of(four).size == 2.pow(4) - 2 and four.all(it => it.is_sorted() and 0 < it.size < 4)
}

test "with five secrets, each is chosen alone, and then as many pairs as there's room for" {
  five = choices([1, 2, 3, 4, 5])
  expect five[..7] == [[1], [2], [3], [4], [5], [1, 2], [1, 3]] and five[13..] == [[3, 5]]
}

test "with hundreds of secrets, just one is chosen at a time" {
  expect choices(List.filled_by(400, id => id)).flatten() == List.filled_by(most_choices, id => id)
}
