// How the page puts places and amounts into words.
import ./rules/stairway { Place }

pub fn place_name(place: Place) -> Str {
  match place {
    :bowl(landing) => landing.lodger
    :library(_) => "Library"
    :moat(_) => "Moat"
    :rafters => "Rafters"
  }
}

// So many ladlefuls in one place. `place` is the first of those that share the name.
pub data Share { key name: Text, place: Place, ladlefuls: Size }

// Counts ladlefuls by where they are, in the order that the places first come up.
pub fn shares(places: [Place]) -> List<Share> {
  var found = Map<Text, Share>()
  for place in places {
    name = place_name(place)
    found.get_or_insert(name, Share { name, place, ladlefuls: 0 }).ladlefuls += 1
  }

  found.values()
}

// Such as "Cat 2, Moat 3".
pub fn listed(places: [Place]) -> Text {
  shares(places).map(share => "{share.name} {share.ladlefuls}").join(", ")
}
