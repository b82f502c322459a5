// Choosing a night, and what the witch has to say about it.
import widgets/tabs
import ./game
import ./rules/night { GuestNumber, Night, NightId }
import ./rules/weekdays { Day }
import ./saved
import ./words

type Tab = weekday(Day) | guests

const all_tabs = Day.all.map(day => Tab.weekday(day)) + [Tab.guests]

live selected: Tab = match game.supper.night().id {
  :weekday(day) => :weekday(day)
  :guest(_) => :guests
}

fn select(tab: Tab) {
  if tab == @selected { return }
  game.go_to(match tab {
    :weekday(day) => :weekday(day)
    :guests => :guest(saved.record.guest_to_play())
  })
}

pub view Week() {
  <tabs.Tabs
    id="week"
    class="week"
    aria-label="Night"
    items={all_tabs}
    selected={@selected}
    on.select={select(value)}
  >
    view label(tab) {
      match tab {
        :weekday(day) => <Starred
          night={:weekday(day)}
          name={day.label}
          shown={day.label.first_bytes(3)}
        />
        :guests => <GuestsLabel/>
      }
    }
  </tabs.Tabs>
}

view GuestsLabel() {
  live total = saved.record.guest_stars()

  <span aria-hidden="true">"Guests"</span>
  <span class="stars" aria-hidden="true"><b>"★ {@total}"</b></span>
  <span class="sr-only">"Guests, {@total.with_noun("star", "stars")}"</span>
}

// A night's name, and the most stars that it has earned.
view Starred(night: NightId, name: Str, shown: Str) {
  live stars = saved.record.stars(night)

  <span aria-hidden="true">{shown}</span>
  <span class="stars" aria-hidden="true">
    <b>{"★".repeat(@stars)}</b>
    for _ in @stars..3 { <span class="unearned"></span> }
  </span>
  <span class="sr-only">"{name}, {@stars.with_noun("star", "stars")}"</span>
}

pub view GuestName(number: GuestNumber) {
  name = "Guest night {number}"

  <Starred night={:guest(number)} name={name} shown={name}/>
}

pub view Story(night: Night) {
  <hgroup class="story">
    match night.id {
      :weekday(day) => {
        <h2>{day.title}</h2>
        <p>{story(day)}</p>
      }
      :guest(number) => {
        <h2><GuestName number={number}/></h2>
        <p>{words.guest_story(number, night)}</p>
      }
    }
  </hgroup>
}

table story(day: Day) -> Text {
  :monday    => "The soup’s boiling over, so it may as well feed the lodgers. Hold the lid to "
    + "build froth, then let go. Fill every bowl, and keep the library dry."
  :tuesday   => "Bigger surges run faster, and leap the gaps. Take care: once a bowl is full, "
    + "more soup gets past it."
  :wednesday => "Only a huge surge reaches the far turret. Hold on while the lid rattles, but "
    + "let go before it blows off."
  :thursday  => "This lid can’t hold enough to reach the dragon. Pour a trickle of four, then "
    + "at once chase it with ten, to sweep it along."
  :friday    => "He put his planks across the wrong gaps, and now the library is an easy leap "
    + "from both sides."
  :saturday  => "The landings have been rebuilt with higher lips, so every fork divides "
    + "differently. There’s little soup to spare."
  :sunday    => "Nine bowls, a light lid and a hungry dragon. You’ll need everything that the "
    + "week has taught you."
}
