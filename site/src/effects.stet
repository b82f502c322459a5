// The splashes that are in the air.
import ./art/layout
import ./art/point { at }
import ./art/splashes { Kind, Splash, lifetime }
import ./rules/news { News }

pub var in_the_air: List<Splash> = []

pub fn show(news: News) {
  match news {
    :landed(place, turn) => add(:drop(place, turn))
    :filled(landing) => add(:sparkle(layout.bowl_spot(landing)))
    :blew_off => add(:shout("Kaboom!", layout.cauldron_mouth + at(270.0, 60.0)))
    :overtook(surge) => {
      spot =
        layout.point_on(surge.staircase, F64(surge.distance) / F64(surge.staircase.length), 0.0)
      add(:sparkle(spot))
      add(:shout("Swept along!", spot))
    }
    :frothed(_) | :rattled | :poured(_) => return
  }
}

pub fn clear() { @in_the_air = [] }

fn add(kind: Kind) { @in_the_air.push(Splash { kind }) }

task fade {
  run while not @in_the_air.is_empty()

  var last_frame = await Window.next_frame()
  loop {
    now = await Window.next_frame()
    for edit splash in @in_the_air { splash.age += (now - last_frame) / 1000.0 }
    @in_the_air.retain(splash => splash.age < lifetime)
    last_frame = now
  }
}
