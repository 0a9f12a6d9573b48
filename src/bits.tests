type Place = Int where 0 <= it <= 192

fn plain_has(row: [u64], at: Int) -> Bool { 0 <= at < 64 * row.size and has(row, at) }

test "a window starts at any bit" (row: [u64; 3], at: i8) {
  for i in 0..64 {
    expect has([window(row, 2 * Int(at) + 1)], i) == plain_has(row, 2 * Int(at) + 1 + i)
  }
}

test "filling sets just the bits that were asked for" (row: [u64; 3], start: Place, end: Place) {
  var filled = row
  fill(edit filled, start, end)
  for i in 0..192 { expect has(filled, i) == (has(row, i) or start <= i < end) }
}

test "a search finds the nearest bit" (row: [u64; 3], start: Place) {
  places = List.filled_by(192, i => i)
  expect next_set(row, start) == (places.find_where(i => i >= start and has(row, i)) else 192)
  expect next_clear(row, start) == (places.find_where(i => i >= start and not has(row, i)) else 192)
  expect last_set(row, start) == (places.find_last_where(i => i < start and has(row, i)) else -1)
}

test "a row's runs are unbroken, and make it up again" (row: [u64; 3]) {
  var again = cleared(192)
  each_run(row, (start, end) => {
    expect start < end and not plain_has(row, start - 1) and not plain_has(row, end)
    fill(edit again, start, end)
  })

  expect again[..] == row[..]
}
