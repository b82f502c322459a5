import ./rules/tower { Landing }

test "places are counted by name, and all four drains lead to one moat" {
  expect listed([:bowl(:cat), :moat(:bat), :bowl(:cat), :library(:mouse), :moat(:toad)])
    == "Cat 2, Moat 2, Library 1"
  expect listed([]) == ""
}

test "each place has the name of its lodger, or of where it was lost" {
  expect listed(Landing.all.map(it => Place.bowl(it)) + [Place.rafters, :library(:hedgehog)])
    == "Cat 1, Owl 1, Bat 1, Mouse 1, Toad 1, Ghost 1, Dragon 1, Hedgehog 1, Skeleton 1, "
      + "Rafters 1, Library 1"
}
