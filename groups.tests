fn crossings(pairs: [(Size, Size)]) -> List<Neighbors> {
  pairs.map(((first, second)) => Neighbors { first, second, gap_mm: 0 })
}

test "areas that nothing joins burn alone" { expect group_areas(3, []) == [[0], [1], [2]] }

test "a fire passes on through each area that it reaches" {
  expect group_areas(6, crossings([(3, 5), (1, 4), (0, 5), (0, 3)])) == [[0, 3, 5], [1, 4], [2]]
}
