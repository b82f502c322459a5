// Choosing a night, and what the witch has to say about it.
import widgets/tabs
import ./game
import ./rules/night { Night }
import ./rules/weekdays { Day }
import ./saved

pub view Week() {
  :weekday(today) = game.supper.night().id else return

  <tabs.Tabs
    id="week"
    class="week"
    aria-label="Night"
    items={Day.all}
    selected={today}
    on.select={if value != today { game.begin(value.night()) }}
  >
    view label(day) {
      <span aria-hidden="true">{day.label.first_bytes(3)}</span>
      stars = saved.record.stars(:weekday(day))
      <span class="stars" aria-hidden="true">
        <b>{"★".repeat(stars)}</b>{"★".repeat(3 - stars)}
      </span>
      <span class="sr-only">"{day.label}, {stars.with_noun("star", "stars")}"</span>
    }
  </tabs.Tabs>
}

pub view Story(night: Night) {
  :weekday(day) = night.id else return

  <hgroup class="story">
    <h2>{day.title}</h2>
    <p>{story(day)}</p>
  </hgroup>
}

table story(day: Day) -> Text {
  :monday    => "The soup’s boiling over, so it may as well feed the lodgers. Hold the lid to "
    + "build froth, then let go. Fill every bowl, and keep the library dry."
  :tuesday   => "Bigger surges run faster, and leap the gaps. Take care: once a bowl is full, "
    + "more soup gets past it."
  :wednesday => "Only a huge surge reaches the far turret. Hold on while the lid rattles, but "
    + "let go before it blows off."
  :thursday  => "This lid can’t hold enough to reach the dragon. Pour a trickle of four, then "
    + "at once chase it with ten, to sweep it along."
  :friday    => "He put his planks across the wrong gaps, and now the library is an easy leap "
    + "from both sides."
  :saturday  => "The landings have been rebuilt with higher lips, so every fork divides "
    + "differently. There’s little soup to spare."
  :sunday    => "Nine bowls, a light lid and a hungry dragon. You’ll need everything that the "
    + "week has taught you."
}
