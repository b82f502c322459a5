// How the page puts nights, places and amounts into words.
import ./rules/guests { takes_a_chase }
import ./rules/night { GuestNumber, Night, NightId }
import ./rules/stairway { Place }
import ./rules/tower { Landing }

pub fn night_name(night: NightId) -> Text {
  match night {
    :weekday(day) => day.label
    :guest(number) => "guest night {number}"
  }
}

// Something that's true of a guest night.
pub fn guest_story(number: GuestNumber, night: Night) -> Text {
  if takes_a_chase(number) {
    return "No single pour can reach the dragon, who wants {night.appetite(:dragon)}. Chase a "
      + "trickle with a big pour, to sweep it along."
  }

  wanted = night.appetites.sum()
  asleep = Landing.all.filter(it => night.appetite(it) == 0).map(it => it.lodger.lower_ascii())
  if number % 2 == 0 and asleep.last() is some(last) {
    others = asleep[..asleep.size - 1].join(", the ")
    sleepers = if others.is_empty() { "{last} is" } else { "{others} and the {last} are" }
    return "The {sleepers} sleeping through supper. The rest want {wanted} ladlefuls between them."
  }

  hungriest = Landing.all.max_by(it => night.appetite(it)) else panic("the tower has lodgers")
  "The bowls want {wanted} ladlefuls in all. Nobody is hungrier than the "
    + "{hungriest.lodger.lower_ascii()}, who wants {night.appetite(hungriest)}."
}

pub fn place_name(place: Place) -> Str {
  match place {
    :bowl(landing) => landing.lodger
    :library(_) => "Library"
    :moat(_) => "Moat"
    :rafters => "Rafters"
  }
}

// So many ladlefuls in one place. `place` is the first of those that share the name.
pub data Share { key name: Text, place: Place, ladlefuls: Size }

// Counts ladlefuls by where they are, in the order that the places first come up.
pub fn shares(places: [Place]) -> List<Share> {
  var found = Map<Text, Share>()
  for place in places {
    name = place_name(place)
    found.get_or_insert(name, Share { name, place, ladlefuls: 0 }).ladlefuls += 1
  }

  found.values()
}

// Such as "Cat 2, Moat 3".
pub fn listed(places: [Place]) -> Text {
  shares(places).map(share => "{share.name} {share.ladlefuls}").join(", ")
}
