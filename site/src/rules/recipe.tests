import ./playing { blow_off, played, thursday }

fn progress_on_thursday(groups: List<List<Size>>) -> Progress { progress(played(thursday, groups)) }

// Thursday's recipe is 9, and then twice 3 chased by 10.
test progress_on_thursday {
  []                               => :on_step(0, 0)
  [[9]]                            => :on_step(1, 0)
  [[9], [3]]                       => :on_step(1, 1)
  [[9], [3], [10]]                 => :on_step(2, 0)
  [[9], [3, 10], [3, 10]]          => :finished
  [[9], [3], [10], [3], [10], [1]] => :strayed
  [[8]]                            => :strayed
  [[9], [10, 3]]                   => :strayed
}

test "a blown lid strays from the recipe, even if its froth was the size that's next" {
  var supper = played(thursday, [[9], [3]])
  blow_off(edit supper)
  expect (supper.stairway.pours, progress(supper)) == ([9, 3, 10], :strayed)
}

fn is_too_soon_on_thursday(groups: List<List<Size>>) -> Bool {
  has_step_too_soon(played(thursday, groups))
}

// The stairs clear after each group, and not within one.
test is_too_soon_on_thursday {
  []                       => false
  [[9], [3, 10], [3, 10]]  => false
  [[9], [3], [10]]         => false
  [[9, 3]]                 => true
  [[9, 3, 10], [3, 10]]    => true
  [[9], [3, 10, 3], [10]]  => true
  [[9, 3], [9]]            => false
  [[9, 3, 10], [3, 10, 1]] => false
}
