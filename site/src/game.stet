// The supper that's being played, and the clock that drives it.
import router
import ./address
import ./double_clicks
import ./effects
import ./rules/clock
import ./rules/leaving
import ./rules/lid { ticks_a_second }
import ./rules/news
import ./rules/night { Night, NightId }
import ./rules/outlook { outlook_for }
import ./rules/supper { Supper }
import ./saved
import ./sound

// A hidden or stalled tab gets no frames. Counting a long gap as a short one pauses the game, so
// the lid's rattle can't go by unseen.
const longest_frame_ms = 100.0

const tick_ms = 1000.0 / F64(ticks_a_second)

// What's holding the lid. Only that can let it go, so a second finger or key changes nothing.
pub type Grip = key(Text) | pointer(Int)

pub var supper = Supper(opening_night().night())
var grip: Grip? = none
pub var shows_recipe = false
pub var suppers_begun = 1

pub live outlook = outlook_for(@supper)

var ticks_since_pour = 0

live clock_rate = clock.rate(
  @supper,
  @outlook,
  @ticks_since_pour,
  is_slow: saved.settings.is_slow,
  is_fast: saved.settings.is_fast,
)

// The time since the last tick, by which the picture moves soup on between ticks.
var spare_ms = 0.0
pub live tick_fraction = @spare_ms / tick_ms

fn opening_night() -> NightId {
  address.guest_named() else :weekday(saved.record.day_to_play())
}

// Makes a change to the supper, and acts on whatever came of it.
fn change(make_change: fn(edit Supper)) {
  before = copy @supper
  make_change(edit @supper)
  for item in news.between(before, @supper) {
    if item is :poured(_) { @ticks_since_pour = 0 }
    effects.show(item)
    if saved.settings.has_sound { sound.play(item) }
  }

  if @supper.is_over() and not before.is_over() { saved.note(@supper.night().id, @supper.stars()) }
}

// The supper that's being left keeps whatever it was about to earn.
pub fn begin(night: Night) {
  stars = leaving.stars_on_leaving(@supper)
  if stars > 0 { saved.note(@supper.night().id, stars) }
  if night.id != @supper.night().id { @shows_recipe = false }
  @supper = Supper(night)
  @suppers_begun += 1
  double_clicks.note_page_change()
  effects.clear()
  sound.clear()
}

// Asking for the night that's in play leaves its supper alone.
pub fn go_to(night: NightId) {
  if night != @supper.night().id { begin(night.night()) }
}

pub fn toggle_recipe() { @shows_recipe = not @shows_recipe }

pub fn press(grip: Grip) {
  if not @supper.can_press() { return }
  change(supper => supper.press())
  @grip = grip
}

pub fn release(grip: Grip) {
  if @grip == grip { change(supper => supper.release()) }
}

// The browser took this grip away, and the player never chose to pour.
pub fn lose(grip: Grip) {
  if @grip == grip { simmer_down() }
}

pub fn simmer_down() { @supper.simmer_down() }

// A key or a button that's let go in another window is never reported.
task simmer_down_on_leaving {
  loop {
    await Window.wait_for(["blur", "visibilitychange"])
    simmer_down()
  }
}

task keep_address {
  restart on @supper.night().id, router.url

  address.name(@supper.night().id)
}

task keep_time {
  run while @supper.is_stirring()

  var last_frame = await Window.next_frame()
  loop {
    now = await Window.next_frame()
    @spare_ms += min(now - last_frame, longest_frame_ms) * @clock_rate
    last_frame = now
    while @spare_ms >= tick_ms {
      @spare_ms -= tick_ms
      @ticks_since_pour += 1
      change(supper => supper.tick())
    }
  }
}
