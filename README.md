# Lid on the Cauldron

A witch's soup is going to boil over, so it may as well feed the lodgers downstairs. Hold the lid to
build up froth, and let go to send it down a tower of nine staircases. Trickles turn at the corners,
large surges leap the gaps, and a fast surge sweeps up a slow one and carries it farther. Fill every
bowl, keep the library dry, and then see where every ladleful went.

It's a web page, drawn on a 2D canvas and written in Stet. Stet's pages are experimental, and this
one has only been tried in Chromium.

    stet run --watch       # serves it at http://127.0.0.1:8080
    stet test --scripts    # needs Node 22.15 or later, and Chromium
    stet prove

## Playing

- **Hold** the big button, the tower or the space bar, and let go to pour. During play, Space holds
  the lid unless you're typing a number, so use Enter for the other buttons.
- **A double click wastes no pour.** After a click or tap that closes the help or starts a supper, a
  press within half a second and 30 pixels of it doesn't hold the lid. Every other press does as
  usual, and so do the keys.
- **The gauge** has a column for each size of pour, with a dot for each ladleful in the color of the
  place where it would end. A red column could send some of its own soup into the library, or leave
  that wetter than it would be anyway. Between holds the gauge assumes that you'll wait for the
  stairs to clear, and once you press it allows for the soup that's on them. A column's tooltip is
  above it. No tooltip covers the big button, and a press goes through one that's over the tower.
- **There are seven nights in the week, and 999 guest nights,** each with its own appetites, lid and
  landings. A night earns a star if every bowl is filled, a second if the library is dry too, and a
  third if it took no more pours than par. The browser remembers your best for each.
- **A supper ends** when every bowl is full or the pot is empty, and the stairs have cleared. The
  verdict then gets the focus, or if the help is open, as soon as that's closed. If you're typing a
  number, it's read out instead. Pick any pour in the account to follow it down the tower.
- **Leaving a supper,** by picking another night or starting over, earns at once just the stars that
  waiting for the stairs to clear would have. Soup that's on them counts where it would land, in the
  library too. A hold is called off, so it pours nothing and doesn't count against par. The new
  supper starts with no splash or sound from the old one.
- **On an upright screen** of at least 360 by 553 pixels, touch or not, the title, its five buttons,
  the tabs, the tower, the gauge and the big button are wholly in view together. If it's under 664
  high, the night's story is at the foot of the page. The recipe and a guest night's number may have
  to be scrolled to, and starting any supper brings the rest back into view. Smaller screens may
  have to be scrolled.
- **In high contrast,** light or dark, words and buttons take the theme's colors. The tower, the
  gauge and the color keys keep their own. A star that isn't earned is hollow, and the chosen night
  and the switches that are on have the theme's highlight.
- R starts over, S halves the speed while you hold the lid, F switches fast soup, M switches the
  sound, and ? shows help.

### Fast soup

- **With it on, the soup runs at triple speed while you wait,** so the stairs clear in a third of
  the time, to within a second. It never runs faster, even when the last trickles are hurried along.
- **Holds and chases are timed just as they are without it.** The switch changes nothing while the
  lid is held or blown off, or for 0.6 seconds after a pour that another could follow. So froth,
  slow motion, the gauge and the recipes work as usual, and it costs no stars. A trickle that ran
  fast would get away from its chaser. This adds 0.4 seconds to a wait, or 0.93 after a blown lid.
- **It can be switched at any moment,** and that doesn't end a hold or start the supper over. A
  second finger has a limit, which is below. It's off on a first visit, and the browser remembers it
  for every night.

### Guest nights

- **A number always gives the same night,** and no two have the same appetites. Each has a pot of at
  most 99, a lid of 10 to 16, five or more hungry lodgers, a red column in its opening gauge, and a
  line of story that's true of it. Repeating one size on clear stairs never earns three stars.
- **On every fifth night** the dragon is hungry and no single pour reaches it, so it takes a chase.
- **The Guests tab** opens the lowest number that has fewer than two stars, or else 1, and so does
  Sunday's verdict. The tab shows the guests' stars in all, and like any tab it does nothing if it's
  already selected. A guest night's verdict offers the next number, except at 999.
- **Type a number** on a guest night to go to it, which is leaving the supper. Anything but a whole
  number from 1 to 999 is refused with a message. That, or the number in play, leaves the supper
  alone. No shortcut works in that field.
- **The address** ends in `?guest=42` just while guest night 42 is in play, and opening it starts
  that night. Any other value, even `042`, is dropped, and the page opens on the week as usual.
  Changing nights adds nothing to the browser's history.

### Recipes

- **Every night has a recipe,** which is a list of steps from a full pot. A step is one pour, or a
  chase of two, and begins with the stairs clear.
- **Following it uses every step and earns three stars,** whenever you let go within a size's time,
  and whether a chase's second hold begins at once or up to half a second later. Thursday's has one
  exception, which is under Limits.
- **A guest night's** has 4 to 9 pours and leaves 4 to 12 ladlefuls in the pot. Par is one pour
  more.
- **It's hidden until you ask,** which costs no stars. It stays shown on starting over, and is
  hidden again on another night or a reload.
- **While it's shown,** and the pours so far have had its sizes, the gauge marks the next size, or
  both sizes of a chase in order. A mark never hides a red warning. After any other pour, or a blown
  lid, the marks go and the recipe says to start over.
- **A step's first size is marked "wait"** while there's soup on the stairs, and "next" or "1st" as
  soon as they clear, even during a hold. A chase's second size is always "2nd". It's letting go
  that has to wait, so the lid may be pressed sooner.
- **If a step's first pour is let go with soup on the stairs,** the recipe says that a step came too
  soon, so it may not win. It says so for the rest of that supper, even if it was hidden then,
  unless you leave the recipe. The marks go on, and pouring early costs no stars in itself.

### Where the brief was silent

- Each landing's lip holds back a ladleful or more, and that's all its lodger can take from one
  surge. Soup above the lip leaps if it's fast enough, and the rest turns the corner at half speed.
- Four landings are dead ends, where the bowl takes all that it can and the rest drains to the moat.
- A lid that blows off loses its froth on the rafters, and that counts as a pour.
- A hold that's interrupted, as by leaving the tab or scrolling, pours nothing.

## Limits

- Thursday's recipe can fail if the pause in a chase is over 0.38 seconds, and the ten is then let
  go just before the lid blows. After half a second's pause, that's the last 0.12 seconds of the 0.8
  that the lid's largest size lasts. No recipe for that night wins at every timing.
- With fast soup on, a chase that pauses for more than 0.6 seconds gives its trickle a longer lead
  than it would otherwise have.
- Reloading or closing the page before the stairs clear earns nothing for that supper.
- A column's dots are for letting go in the middle of its time, so with other soup on the stairs
  they can be off for an early or a late release. They aren't marked when timing matters. The red
  warning covers every moment.
- The gauge warns only of what this pour would do. Soup that's already bound for the library is
  shown on the tower.
- On an upright screen, a finger that slides up or down the tower scrolls, and pours nothing. A lost
  hold costs no soup, and a swipe that poured would.
- A second finger switches fast soup only while the lid is down.
- A phone on its side may have to scroll to the big button, and an upright one between the account
  and the tower.
- On an upright touch screen, the title's buttons are 32 pixels high and the tabs 38, as they are
  with a mouse. That's less than is usual for a finger, and is what lets the big button fit.
- A click with no press and release doesn't pour, and the letter shortcuts need a Latin keyboard
  layout.
- A saved record that can't be read counts as empty, for every night, and the next result replaces
  it. The game never writes such a record itself.

## The rules, and how they're checked

These are **proved,** for every way of playing, and whatever a night's numbers are, so they hold on
guest nights too. The proofs are about the game in rules/, and take the tower's numbers as given.
They count time in ticks, which are a fiftieth of a second at the usual speed. That the page passes
on what you press, keeps time, and shows and saves the game's answers is only tested.

- **No soup appears or vanishes.** It's counted in whole ladlefuls, and each one that the night
  began with is in the pot, on the stairs or at rest. That holds for each pour by itself too. No
  bowl is filled past its brim, and a ladleful that has come to rest stays where it is.
- **A surge divides by its speed, its depth and the landing's shape.** Nothing leaps unless it's
  deeper than the lip and faster than the gap needs. From there the share grows evenly with the
  speed, until all that's above the lip leaps. A faster or deeper surge never leaps less, and nor
  does one at a narrower gap or a lower lip. Looking up a landing's shape for the night is only
  tested.
- **Each share goes the right way,** in the tick when its surge reaches the landing. The front leaps
  onto the staircase beyond the gap, or at the mouse's and the hedgehog's landings into the library.
  The lodger takes as much as the lip and the bowl allow, and the rest turns the corner at half
  speed. At a dead end the bowl takes all that it can, and only there does any soup drain to the
  moat.
- **Surges that meet are joined, and no others are.** None passes through another, and the slow soup
  stays in front. Joining two gives all the soup of both, at the faster one's speed, and a surge
  that meets no other runs as it would alone. A deeper surge never settles to a slower pace. That a
  chase can carry a trickle farther is only tested.
- **The lid always rattles before it blows off.** It comes off only after at least a second of
  unbroken rattling, counted in ticks. Soup reaches the rafters only then, and it's just the froth
  that was under the lid.
- **Holding builds froth, and letting go pours it.** A resting lid can be held whenever there's soup
  in the pot and a bowl to fill. The froth never shrinks during a hold, and no pour is empty or more
  than the lid can hold. That it grows, and how fast, are only tested.
- **The game never gives up too soon.** While there's soup in the pot, it says that there isn't
  enough left only if no way of playing could fill every bowl. It may not say so as soon as that's
  true, since it counts all the soup on the stairs as still of use.
- **A gauge column with a dot for the library is always red.** That the dots are right, and that a
  column which isn't red is safe, are only tested.
- **The stairs always clear,** and every forecast comes to an end. No press, release, tick or
  forecast can crash. How soon the stairs clear is only tested, against a limit of 15 seconds.
- **A supper is over** just when the lid is resting, the stairs are clear, and every bowl is full or
  the pot is empty. Its account has each ladleful under the place where it ended, both in the totals
  and for each pour, and the totals add up to the pot that the night began with.
- **Each star is given just when it's earned,** and a lid that blows off counts against par. A new
  result never lowers the night's best, or changes another night's.
- **Leaving never earns more or fewer stars than waiting would,** once any hold is called off. It
  never adds a pour to the count against par, or takes one away.
- **A guest night's recipe earns three stars,** after just its pours, whenever you let go within
  each size's time. Each step has to begin with the stairs clear, and a chase may pause for up to
  0.6 seconds. This is **checked on every call:** the game tries all those timings as it makes the
  night, and makes another if one loses. What's proved is that the check misses none. That each
  number gets a night in the end is only tested. So are the week's recipes, and Thursday's can lose,
  as Limits says.
- **You've left the recipe** just when the lid has blown off, or your pours aren't the recipe's
  first ones. Until then, the sizes that are marked are the rest of the step.
- **No size is marked "next" or "1st" while there's soup on the stairs.** A step's first size is
  marked "wait" just while there is, and no other size ever is. Pouring the size that's due brings
  the warning that a step came too soon just if it was marked "wait", and doesn't take an earlier
  one away. Which of "next", "1st" and "2nd" a size gets is only tested. So is that the warning is
  off at the start, lasts between pours, and goes when you leave the recipe.
- **Fast soup runs at triple speed while you wait, and the game never runs faster.** The switch
  never slows it, and makes no difference while the lid is held or blown off, or for 0.6 seconds
  after a pour that another could follow. Which last trickles are hurried, and how long a wait
  takes, are only tested.
- **The Guests tab opens** the lowest number with fewer than two stars, or else 1.

These are **only tested.**

- Everything else that a guest night and its recipe have to be. The tests play all 999, and keep a
  fingerprint of them so that no change gives a number another night. The stories are tested on
  examples.
- A player who goes by the marks alone and chases in time earns three stars, even by pressing the
  lid before the stairs have cleared. That's tried on generated nights and paces, which leave out
  Thursday's exception.
- The whole game agrees with a slow, plain model of it, on generated suppers. That covers the pace
  of the soup, the lid's timing, and the way down the tower that's drawn for each ladleful.
- A lone pour ends in the same places with fast soup on or off, and recipes with chases still win.
  The switch reaches only the clock's speed, and not what a tick does.
- Leaving earns a star just when there's enough on its way for everyone.
- Each of the week's nights can be won with a pour to spare. On Thursday and Sunday, no single pour
  reaches the dragon.
- The forecast on the tower is what happens. During a hold, no size that the gauge shows as safe
  adds to the library's soup or puts any of its own there, whenever it's let go.
- What the page shows. Page tests play it by key, pointer and touch, read back its figures and
  lists, sample the canvas's pixels, and measure what's in view on screens of many sizes, with and
  without touch. They also try every tooltip, and a second press after each kind of click.
- What a page test can't reach, which test/real_browser.mjs checks in Chromium: the writing on the
  canvas, that fast soup moves smoothly, silence when the sound is off or a supper is left, several
  mouse buttons at once, a window that loses the focus, and canvases that the browser wipes. For the
  last two it sends the browser's events itself. It also starts all 999 guest nights, and allows
  each half a second of the processor. When this was written the slowest took 0.09 seconds, on a
  server and not a phone.
- High contrast, which test/high_contrast.mjs checks by the screen's pixels. It uses Chromium's own
  light and dark forced colors, and nobody has tried the page on Windows.

**Nothing checks** how the game sounds, and nobody has listened to it.

Saved stars are **checked at run time** to be from 0 to 3, and a record with any others is read as
empty.

## The code

| In site/src | |
|-|-|
| rules/ | The game, with no vars or views. Start at supper.stet. The claims are all here. |
| rules/weekdays.stet and guests.stet | The nights. The week's are written out, and a guest's is drafted from its number. tasting.stet tries a recipe at every timing, and marks.stet says how the gauge marks it. |
| rules/ways.stet, overtaking.stet, clearing.stet and following.stet | What the claims say about landings, meetings, the stairs clearing and recipes. They never run, and are kept apart from the code that they check. |
| art/ | The drawing. layout.stet says where things stand, and scene.stet puts them together. |
| game.stet | The supper in play, and its clock. rules/clock.stet says how fast that runs. |
| app.stet and the rest | The page around the canvas. |

The page uses Stet's look, icons, tabs, dialog, tooltips, shortcuts and data table. The hold on
Space is handled by hand, since shortcuts don't hear a key being let go. Toasts were left out,
because what happens is shown in the tower, where the player is looking, and a refused number is
explained beside its field.
