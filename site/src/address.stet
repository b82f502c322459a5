// The page's address, which names the guest night that's in play so that it can be sent to a
// friend.
import router
import ./rules/night { GuestNumber, NightId }

// Only a number that's written as the page would write it counts.
pub fn guest_named() -> NightId? {
  text = try router.query("guest")
  number = try GuestNumber.of(try text.to_int())
  if text == "{number}" { :guest(number) } else { none }
}

pub fn name(night: NightId) {
  match night {
    :guest(number) => if not router.url.ends_with("?guest={number}") {
      router.replace("?guest={number}")
    }
    :weekday(_) => if router.query("guest") is not none { router.replace("/") }
  }
}
