test "places are counted by name, and all four drains lead to one moat" {
  expect listed([:bowl(:cat), :moat(:bat), :bowl(:cat), :library(:mouse), :moat(:toad)])
    == "Cat 2, Moat 2, Library 1"
  expect listed([]) == ""
}
