# Lid on the Cauldron

A witch's soup is going to boil over, so it may as well feed the lodgers downstairs. Hold the lid to
build up froth, and let go to send it down a tower of nine staircases. Trickles turn at the corners,
large surges leap the gaps, and a fast surge sweeps up a slow one and carries it farther. Fill every
bowl, keep the library dry, and then see where every ladleful went.

It's a web page, drawn on a 2D canvas and written in Stet. Stet's pages are experimental, and this
one has only been tried in Chromium.

    stet run --watch    # serves it at http://127.0.0.1:8080
    stet test           # needs Node 22.15 or later, and Chromium
    stet prove

## Playing

- **Hold** the big button, the tower or the space bar, and let go to pour. During play, Space always
  holds the lid, so use Enter for the other buttons.
- **The gauge** has a column for each size of pour, with a dot for each ladleful in the color of the
  place where it would end. Red columns could wet the library. Between holds it assumes that you'll
  wait for the stairs to clear, and once you press it allows for the soup that's on them.
- **There are seven nights,** each with its own appetites, lid and landings. A night earns a star if
  every bowl is filled, a second if the library is dry too, and a third if it took no more pours
  than par. The browser remembers your best.
- **A supper ends** when every bowl is full or the pot is empty, and the stairs have cleared. Pick
  any pour in the account to follow it down the tower.
- R starts over, S halves the speed while you hold the lid, M switches the sound, and ? shows help.

Where the brief was silent, this is what was decided.

- Each landing's lip holds back a ladleful or more, and that's all its lodger can take from one
  surge. Soup above the lip leaps if it's fast enough, and the rest turns the corner at half speed.
- Four landings are dead ends, where the bowl takes all that it can and the rest drains to the moat.
- A lid that blows off loses its froth on the rafters, and that counts as a pour.
- A hold that's interrupted, as by leaving the tab or scrolling, pours nothing.

## The rules, and how they're checked

These are **proved,** for every night and every way of playing.

- **No soup appears or vanishes.** It's counted in whole ladlefuls, and each one that the night
  began with is in the pot, on the stairs or at rest. That holds for each pour by itself too. The
  totals at the end add up to the pot that the night began with. No bowl is filled past its brim.
- **A surge divides by its speed, its depth and the landing's shape.** The shares add up to the
  surge. Nothing leaps unless it's deeper than the lip and faster than the gap needs, and well above
  that speed, all that's above the lip does. A faster or deeper surge never leaps less, and nor does
  one at a narrower gap or a lower lip. That the stairs use this rule with the right landing, and send
  each share the right way, is only tested.
- **The lid always rattles before it blows off.** A tick can take the lid off only after at least a
  second of unbroken rattling on the game's clock, and pressing or letting go never takes it off.
  That the page shows the rattle, even if it stalls, is only tested.
- **An overtaken surge keeps all its soup,** and goes on at least as fast as either of the two was
  going. When surges meet, and that they then go farther, is only tested.
- **Stars are earned and kept.** The first needs every bowl full, the second needs a dry library,
  and a worse result never replaces a better one. The third star, and saving, are only tested.

These are **only tested.**

- Every night can be won with a pour to spare. On Thursday and Sunday, no single pour reaches the
  dragon.
- Surges never pass through each other, and all soup comes to rest.
- The forecast on the tower is what happens, and during a hold no size that the gauge shows as safe
  wets the library. A column's dots are for letting go in the middle of its time, so with other soup
  on the stairs they can be off for an early or a late release.
- Everything that the page shows. Page tests play it by key, pointer and touch, read back its
  figures and lists, and sample the canvas's pixels. Nobody has listened to the sound.

## The code

| In site/src | |
|-|-|
| rules/ | The game, with no vars or views. Start at supper.stet. The claims are all here. |
| art/ | The drawing. layout.stet says where things stand, and scene.stet puts them together. |
| game.stet | The supper in play, and its clock. |
| app.stet and the rest | The page around the canvas. |

The page uses Stet's look, icons, tabs, dialog, tooltips, shortcuts and data table. The hold on Space
is handled by hand, since shortcuts don't hear a key being let go. Toasts were left out, because
what happens is shown in the tower, where the player is looking.
