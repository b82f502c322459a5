const places: List<Place> = [
  :bowl(:cat), :library(:hedgehog), :bowl(:cat), :moat(:dragon), :library(:hedgehog), :rafters,
]

test "a ribbon carries every ladleful that ends at or below its staircase" {
  expect traffic(places).map((way, count) => (way, count)) == [
    (:stairs(:cat), 5),
    (:stairs(:ghost), 3),
    (:stairs(:hedgehog), 2),
    (:library_fall(:hedgehog), 2),
    (:stairs(:dragon), 1),
    (:drain(:dragon), 1),
  ]
}

test "each place is labeled once, with its count" {
  expect labels(places, "+").map((place, label) => (place, label))
    == [(:bowl(:cat), "+2"), (:library(:hedgehog), "+2"), (:moat(:dragon), "+1"), (:rafters, "+1")]
}
