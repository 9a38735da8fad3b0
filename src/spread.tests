fn tens(wanted_starts: [Offset]) -> List<Item> {
  wanted_starts.map(wanted_start => Item { length: 10, wanted_start })
}

test "items that are already apart stay where they are" {
  expect spread(tens([5, 17, 90]), 100, 2) == [5, 17, 90]
  expect spread([], 100, 2).is_empty()
}

test "items that collide share the move" {
  expect spread(tens([40, 40, 90]), 100, 2) == [34, 46, 90]
  expect spread(tens([40, 40, 40]), 100, 2) == [28, 40, 52]
}

test "the ends push items inward" {
  expect spread(tens([-50, 0, 95, 300]), 100, 2) == [0, 12, 78, 90]
}

type Start = Int where -5 <= it <= 45

test "three items land within a pixel of the best places" (a: Start, b: Start, c: Start) {
  var choices = List<[Int; 3]>()
  for x in 0..=30 {
    for y in x + 11..=30 {
      for z in y + 11..=30 { choices.push([x, y, z]) }
    }
  }

  best = choices.min_by(([x, y, z]) => (x - a).pow(2) + (y - b).pow(2) + (z - c).pow(2))
    else panic("they fit")

  for i, start in spread(tens([a, b, c]), 40, 1) { expect (start - best[i]).abs() <= 1 }
}
