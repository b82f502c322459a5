# Lid on the Cauldron

This is a puzzle game for the browser. A witch's soup is going to boil over, so it may as well feed
the lodgers down her tower's nine staircases. You hold the lid to build up froth, and let go to pour
it. Trickles turn at the corners, and large surges leap the gaps. The aim is to fill every bowl and
keep the library dry.

It's written in Stet, whose pages are experimental, and has only been tried in Chromium.

## Your first supper

With Stet and Node 22.15 or later, run this and open http://127.0.0.1:8080.

    stet run --watch

Each puzzle is a *night*, and one try at it is a *supper*. A first visit opens on Monday, with 36
ladlefuls in the pot. This wins it:

1. Hold the space bar, and let go when the big button says "Let go to pour 7".
2. Wait about eight seconds for the stairs to clear. The cat now has 2 of its 5.
3. Pour 6 in the same way, and wait again.
4. Pour 5. When that has landed, the page says "A perfect supper!"

That earns three stars: one for filling every bowl, a second for keeping the library dry too, and a
third for doing both within *par*, which on Monday is four pours. If you miss a size, press R to
start over.

The game has a few more words of its own.

- The *gauge*, above the big button, shows where each size of pour would go.
- A *chase* is a trickle followed at once by a big pour, which carries it farther.
- A *recipe* is a night's solution. If you ask for it, the gauge marks what to pour.
- The *guest nights* are 999 more puzzles, after the week's seven.
- *Fast soup* is a switch that shortens the wait.
- The *verdict* ends a supper, and its *account* says where every ladleful went.

## What is proved

`stet prove` proves these of the code in site/src/rules, for every way of playing and any night. The
proofs take the tower's numbers as given, and count time in ticks, at fifty to the usual second.

- **No soup appears or vanishes.** It's counted in whole ladlefuls, and each one is in the pot, on
  the stairs or at rest. That holds for each pour by itself too. No bowl is filled past its brim,
  and a ladleful that has come to rest stays where it is.
- **A surge divides by its speed, its depth and the landing's shape.** Nothing leaps unless it's
  deeper than the landing's lip and faster than the gap needs. From there the share grows evenly
  with the speed, until all that's above the lip leaps. A faster or deeper surge never leaps less,
  and nor does one at a narrower gap or a lower lip.
- **Each share goes the right way,** in the tick when its surge reaches the landing. The front leaps
  onto the staircase beyond the gap, or at the mouse's and the hedgehog's landings into the library.
  The lodger takes as much as the lip and the bowl allow, and the rest turns the corner at half
  speed. At a dead end the bowl takes all that it can, and only there does soup drain to the moat.
- **Surges that meet are joined, and no others are.** None passes through another, and the slow soup
  stays in front. Joining two gives all the soup of both, at the faster one's speed. A surge that
  meets no other runs as it would alone, and a deeper one never settles to a slower pace.
- **The lid rattles for at least an unbroken second before it blows off.** Soup reaches the rafters
  only then, and it's just the froth that was under the lid.
- **A resting lid can be held** whenever there's soup in the pot and a bowl to fill. The froth never
  shrinks during a hold, and letting go pours it. No pour is empty, or more than the lid can hold.
- **The stairs always clear,** and every forecast of them comes to an end. No press, release, tick
  or forecast can crash.
- **A gauge column with a dot for the library is always red.**
- **The game never gives up too soon.** While there's soup in the pot, it says that there isn't
  enough left only if no way of playing could fill every bowl.
- **A supper is over** just when the lid is resting, the stairs are clear, and every bowl is full or
  the pot is empty. The account has each ladleful under the place where it ended, both in its totals
  and for each pour, and the totals add up to the pot that the night began with.
- **Each star is given just when it's earned,** and a lid that blows off counts as a pour. A new
  result never lowers the night's best, or changes another night's.
- **Leaving a supper earns just the stars that waiting would,** once any hold is called off. It
  never adds a pour to the count against par, or takes one away.
- **The Guests tab opens the lowest number that has fewer than two stars,** or else 1.
- **A guest night's recipe earns three stars,** after just its pours, whenever you let go within
  each size's time. Each step has to begin with the stairs clear, and a chase may pause for up to
  0.6 seconds. This is **checked on every call:** the game tries all those timings as it makes the
  night, and makes another if one loses. What's proved is that the check misses none.
- **The marks follow the recipe.** You've left it just when the lid has blown off, or your pours
  aren't its first ones. Until then, just the rest of the step is marked. A step's first size, and
  no other, says "wait" just while there's soup on the stairs, and nothing then says "next" or
  "1st". Pouring the size that's due brings the warning that a step came too soon just if it said
  "wait", and never takes that warning away.
- **Fast soup runs at triple speed while you wait, and the game never runs faster.** The switch
  never slows it, and makes no difference while the lid is held or blown off, or for 0.6 seconds
  after a pour that another could follow.

## What is only tested

`stet test --scripts` checks these, and needs Chromium.

- **The game agrees with a slow, plain model** on the soup's pace and route, the froth and the lid's
  timing. Other tests cover each night's landings, chases, and that the stairs clear in 15 seconds.
- **The forecasts are right,** on the tower and in the gauge. During a hold, a size that isn't red
  is safe whenever it's let go. Leaving earns a star just when enough is on its way.
- **The week's recipes win,** apart from Thursday's limit below, and each night can be won with a
  pour to spare. On Thursday and Sunday, no single pour reaches the dragon.
- **Every number gets a guest night** that keeps the rules below. All 999 are played and
  fingerprinted, and their stories are tested on examples.
- **The marks lead to three stars** on generated nights and paces, apart from Thursday's limit.
  Tests also cover which of "next", "1st" and "2nd" a size gets, and when the warning is on between
  pours.
- **Fast soup changes only the clock's speed,** so lone pours end in the same places and chases
  still win. Tests also time the waits, and check which last trickles are hurried.
- **The page** passes on what you press, keeps time, shows and saves the game's answers, and keeps
  the rules below. Touch, high contrast, a lost focus and a wiped canvas are emulated.
- **Each guest night starts within half a second** of a server's processor time.

Nothing checks how the game sounds. Nobody has listened to it, or tried the page on Windows.

## The rules

All that's proved above is a rule of the game, and these are the rest.

### Pouring

- You can hold the lid by the big button, the tower or the space bar. During play, Space always
  holds it unless you're typing a number, so use Enter for the other buttons.
- A hold that's interrupted, as by leaving the page, scrolling or opening the help, pours nothing.
- Each lip holds back a ladleful or more, and four landings are dead ends.
- Each of the gauge's columns has a dot for each ladleful, in the color of the place where it would
  end. A red column could send its own soup into the library, or leave that wetter than it would be
  anyway. Between holds the gauge assumes that you'll wait for the stairs to clear, and once you
  press it allows for the soup on them.
- R starts over, S halves the speed while you hold the lid, F switches fast soup, M switches the
  sound, and ? opens the help. Only F works while the help is open.
- Fast soup clears the stairs in a third of the time, to within a second, and costs no stars.
  Leaving time for a chase adds 0.4 seconds to a wait, or 0.93 after a blown lid. You can switch it
  at any moment, without disturbing a hold or the supper. It's off at first, and the browser
  remembers it for every night.

### Nights and stars

- Each night has its own appetites, lid and landings, and the browser remembers your best stars for
  it. The page opens on the week's first night that has fewer than two stars, or else the first that
  has fewer than three, or else Monday.
- When a supper is over, the verdict gets the focus, or does as soon as the help is closed. If
  you're typing a number, it's read out instead. Pick a pour in the account to follow it down the
  tower.
- You leave a supper by starting over or picking another night. That calls off any hold, and earns
  the stars at once. Soup that's on the stairs counts where it would land, in the library too. The
  new supper has no splash or sound from the old one.
- A tab that's already selected does nothing.

### Guest nights

- A number always gives the same night, and no two have the same appetites. Each has a pot of at
  most 99, a lid that holds 10 to 16, five or more hungry lodgers, a red column in its opening
  gauge, and a line of story that's true of it. Repeating one size on clear stairs never earns three
  stars.
- On every fifth night the dragon is hungry and no single pour reaches it, so it takes a chase.
- The recipe has 4 to 9 pours, and leaves 4 to 12 ladlefuls in the pot. Par is one pour more.
- The Guests tab shows the guests' stars in all, and Sunday's verdict leads to the same night as the
  tab. A guest night's verdict offers the next number, except at 999.
- On a guest night, you can type another's number to go to it. Anything but a whole number from 1 to
  999 is refused with a message. That, or the number in play, leaves the supper alone. No shortcut
  works in that field.
- The address ends in `?guest=42` just while guest night 42 is in play, and opening it starts that
  night. Any other value, even `042`, is dropped, and the page opens on the week. Changing nights
  adds nothing to the browser's history.

### Recipes

- Every night has a recipe, which starts from a full pot. A step is one pour or a chase, and begins
  on clear stairs. Following it uses every step and earns three stars, whenever you let go within a
  size's time, if each chase's second hold begins within half a second.
- It's hidden until you ask, which costs no stars. It stays shown on starting over, and is hidden
  again on another night or a reload.
- While it's shown, the gauge marks a single pour "next", and a chase's sizes "1st" and "2nd". A
  "wait" changes as soon as the stairs clear, even during a hold, so you may press sooner. A mark
  never hides a red warning.
- The warning that a step came too soon says that the recipe may not win. It lasts for that supper,
  even if the recipe was hidden then. The marks go on, and pouring early costs no stars in itself.
- Once you've left the recipe, the marks and that warning go, and it says to start over.

### The screen

- An upright screen of at least 360 by 553 pixels, touch or not, has the title, its five buttons,
  the tabs, the tower, the gauge and the big button wholly in view together. If it's under 664 high,
  the night's story is at the foot of the page. You may have to scroll to the recipe or a guest
  night's number, and starting any supper brings the rest back into view.
- A gauge column's tooltip is above it. No tooltip covers the big button, and a press goes through
  one that's over the tower.
- A double click wastes no pour. After a click or tap that closes the help or starts a supper, a
  pointer's press within half a second and 30 pixels of it doesn't hold the lid.
- In high contrast, light or dark, words and buttons take the theme's colors, while the tower, the
  gauge and the color keys keep their own. A star that isn't earned is hollow. The chosen night and
  the switches that are on have the theme's highlight.

## Limits

- Thursday's recipe can fail if the pause in a chase is over 0.38 seconds, and the ten is then let
  go just before the lid blows. After half a second's pause, that's the last 0.12 seconds of the 0.8
  that the lid's largest size lasts. No recipe for that night wins at every timing.
- With fast soup on, a chase that pauses for more than 0.6 seconds gives its trickle a longer lead.
- A column's dots are for letting go in the middle of its time. With other soup on the stairs they
  can be off for an early or a late release, and nothing says so. The red warning covers every
  moment.
- The gauge warns only of what this pour would do. Soup that's already bound for the library is
  shown on the tower.
- The game may be late in saying that there isn't enough left, since it counts all the soup on the
  stairs as still of use.
- Reloading or closing the page before the stairs clear earns nothing for that supper.
- Saved stars are checked at run time to be from 0 to 3. A record that has any others, or can't be
  read, counts as empty for every night, and the next result replaces it. The game never writes such
  a record itself.
- You may have to scroll on a screen that's smaller than 360 by 553, to reach the big button on a
  phone that's on its side, and between the account and the tower on an upright one.
- On an upright screen, a finger that slides up or down the tower scrolls, and pours nothing. A lost
  hold costs no soup, and a swipe that poured would.
- On an upright touch screen, the title's buttons are 32 pixels high and the tabs 38. That's less
  than is usual for a finger, and is what lets the big button fit.
- A second finger switches fast soup only while the lid is held.
- A click with no press and release doesn't pour, and the letter shortcuts need a Latin keyboard
  layout.

## The code

These are in site/src. The game is in rules/, which has all the claims and no vars or views.

| Files | What they have |
|-|-|
| rules/supper, lid, stairway, surge, fork, tower | One supper. Start at supper.stet. |
| rules/night, weekdays, guests | The nights. A guest's is drafted from its number. |
| rules/recipe, marks, tasting | A place in a recipe, its marks, and its check at every timing. |
| rules/moves | The small ways of moving a supper on. |
| rules/forecast, prospects, outlook, leaving | The tower's forecast, the gauge's columns, the advice, and the stars for leaving. |
| rules/clock, news, tally, record | The clock's speed, a tick's events, the totals, and the best stars. |
| rules/ways, overtaking, clearing, following | Definitions for the claims, kept apart from the code that they check. |
| art/ | The drawing. Start at scene.stet, layout.stet and colors.stet. |
| game, saved | The supper in play, and what the browser remembers. |
| commands, toolbar, help | The five commands and their keys, their buttons, and the help. |
| app and the rest | The page around the canvas. |
| player.tests, rules/playing.tests | The tests' helpers. |
| screens.tests, rules/model.tests | The sizes of screen, and the slow model. |

The scripts in the project's test/ folder check what a page test can't reach.

The page uses Stet's look, icons, tabs, dialog, tooltips, shortcuts and data table. Space is handled
by hand, since shortcuts don't hear a key being let go. Toasts were left out, because events are
shown in the tower, where the player is looking, and a refused number is explained beside its field.
