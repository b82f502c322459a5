// The things that happen in a supper which are worth a splash or a sound.
import ./stairway { Place }
import ./supper { Supper }
import ./surge { Surge }
import ./tower { Landing }

// In `landed`, the number tells apart the ladlefuls that land together, and counts from zero.
pub type News =
  | frothed(Size)
  | rattled
  | blew_off
  | poured(Size)
  | overtook(Surge)
  | landed(Place, Size)
  | filled(Landing)

// What happened in one tick, press or release.
pub fn between(before: Supper, after: Supper) -> List<News> {
  var news = lid_news(before, after)
  for surge in after.stairway.surges {
    if surge.has_just_overtaken and not before.stairway.surges.has(surge) {
      news.push(:overtook(surge))
    }
  }

  fallen = after.stairway.rests[before.stairway.rests.size..]
  for at, rest in fallen {
    news.push(:landed(rest.place, fallen[..at].count(other => other.place == rest.place)))
  }

  for landing in Landing.all {
    if after.still_wants(landing) == 0 and before.still_wants(landing) > 0 {
      news.push(:filled(landing))
    }
  }

  news
}

fn lid_news(before: Supper, after: Supper) -> List<News> {
  var news = List<News>()
  if after.froth() > before.froth() { news.push(:frothed(after.froth())) }
  if after.lid is :rattling(ticks) and ticks % 4 == 0 { news.push(:rattled) }
  if after.pot < before.pot {
    news.push(if after.lid is :off(_) { :blew_off } else { :poured(before.froth()) })
  }

  news
}
