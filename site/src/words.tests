import ./rules/tower { Landing }

test "places are counted by name, and all four drains lead to one moat" {
  expect listed([:bowl(:cat), :moat(:bat), :bowl(:cat), :library(:mouse), :moat(:toad)])
    == "Cat 2, Moat 2, Library 1"
  expect listed([]) == ""
}

test "each place has the name of its lodger, or of where it was lost" {
  expect listed(Landing.all.map(it => Place.bowl(it)) + [Place.rafters, :library(:hedgehog)])
    == "Cat 1, Owl 1, Bat 1, Mouse 1, Toad 1, Ghost 1, Dragon 1, Hedgehog 1, Skeleton 1, "
      + "Rafters 1, Library 1"
}

fn story_for(number: GuestNumber, appetites: [Size; 9]) -> Text {
  guest_story(number, Night { ..guests.night_for(1), appetites })
}

test "a guest night's story is about its own appetites" {
  expect story_for(1, [3, 9, 0, 2, 9, 1, 0, 0, 4])
    == "The bowls want 28 ladlefuls in all. Nobody is hungrier than the owl, who wants 9."
  expect story_for(2, [1, 2, 3, 4, 5, 6, 7, 9, 8])
    == "The bowls want 45 ladlefuls in all. Nobody is hungrier than the hedgehog, who wants 9."
  expect story_for(2, [1, 2, 0, 4, 5, 6, 7, 9, 8])
    == "The bat is sleeping through supper. The rest want 42 ladlefuls between them."
  expect story_for(4, [3, 9, 0, 2, 9, 1, 0, 0, 4])
    == "The bat, the dragon and the hedgehog are sleeping through supper. The rest want 28 "
      + "ladlefuls between them."
  expect story_for(10, [1, 2, 3, 4, 5, 6, 7, 9, 8])
    .starts_with("No single pour can reach the dragon, who wants 7.")
}
