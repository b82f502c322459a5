# Reviews

## 2027-01-09, at ed52879

Two bugs, both on touch screens. I found no lost stars, no wrong count of soup and no panic.

### What I tried

All of it was on the built page in Chromium, with an emulated touch screen and not a real phone.

- The ticket's cases 1 to 4 in real time.
- All 999 guest recipes with fast soup on and random timing. Each earned three stars, and each
  night's story was true of its bowls.
- 400 random suppers, with blown lids and F pressed at random. The totals, each pour's account, the
  stars and the second of rattling were right. So were the gauge's dots for every pour that had the
  stairs to itself.
- Keys with the focus on a tab or in the help, held keys, double clicks, two fingers, 17 odd
  addresses and 14 odd guest numbers.
- Two tabs at once, a record that changed behind the page's back, a damaged one, and storage that's
  full or refused.
- 25 screen sizes on eight nights, with a mouse and with a touch screen.

### Bugs

**1. On a touch screen of 360 by 553, the big button is cut off.**

- Input: open the page at that size with a touch screen, as any phone has. In a page test, that's
  `tab = open_blank_tab(); tab.add_touch_screen(); tab.resize(360, 553); tab.visit("/")`.
- Right: the title, its five buttons, the tabs, the tower, the gauge and the big button are all
  wholly in view. The ticket's case 8 says so, and README.md promises the last three on any upright
  screen of at least that size.
- Seen: the button runs from y = 515 to 571, so 18 of its 56 pixels are off the screen, on every
  night that I tried. Starting over scrolls it into view, and then the title and the five buttons
  are cut in half. It's the same at 375 by 553, and the button is still cut at 360 by 570. It's
  cut by 3 pixels on Monday at 360 by 664, 360 by 740, 375 by 667 and 390 by 664, and on Thursday at
  the first two. With a mouse, all of these sizes fit.

**2. A second finger's tap on Fast soup is ignored if the hold ends first.**

- Input: on Monday, hold the big button with one finger. Then either put a second finger on Fast
  soup, lift the first to pour, and lift the second 60 ms later; or keep the first down until the
  lid blows off, and tap Fast soup with the second.
- Right: fast soup comes on. The ticket and README.md say that it can be switched at any moment, and
  the same tap works while the lid is still down.
- Seen: it stayed off, both ways, in four tries out of four. Tapping again with one finger works.

### For the owner to decide

README.md names the first four as limits. I saw each one.

- **Fast soup can cost a slightly slow chase all of the dragon's soup.** On Thursday, pour 4, pause
  for 0.8 seconds and pour 10. The dragon gets 9 with the switch off, and none with it on. At half a
  second it gets 10 either way. The help says that fast soup "costs no stars, and leaves you the
  usual time for a hold or a chase".
- **Thursday's recipe can lose when it's followed as the help says.** With half a second's pause in
  each chase, and each ten held for 2.54 seconds, the dragon ends with 8 of 10. The owner has
  already accepted this one.
- **Reloading after "That's enough for everyone" loses that supper's stars.** On Monday, pour 7, 6
  and 5, and reload a second after the last. Monday has none, where starting over would keep three.
- **With other soup on the stairs, the gauge's dots can be wrong, with nothing to say so.** That
  happened to 20 of the 1,561 random pours that I compared. None that looked safe put its soup in
  the library.
- **Fast soup does little for a supper's last wait,** if that was being hurried already. Monday's
  waits after 7, 6 and 5 are 7.4, 8.3 and 3.6 seconds with it off, and 2.9, 3.2 and 3.0 with it on.
  That's what the ticket's case 3 asks for, but README.md's "a third of the time" doesn't mention
  it.
- **On a phone that's on its side, the big button can be mostly out of view.** On a touch screen of
  667 by 331, Monday opens with 8 of its 56 pixels showing. Nothing promises that this size fits,
  and the tower can still be held.

## 2027-01-09, a second look, at 0cd458f

Two more bugs, and neither loses soup or stars. The code hasn't changed since the review above, so
its two are still open.

### What I tried

All of it was on the built page in Chromium. Touch, the pen, high contrast and the slow processor
were emulated.

- The gauge's tooltips, high contrast, larger text, zoom, Caps Lock and a Cyrillic keyboard.
- 40 random guest suppers, comparing the tower's forecast with what then reached the bowls and the
  library, and each followed pour's counts with its size. All 604 sums agreed.
- An account of 90 pours, by wheel and by Tab. Every row could be reached.
- A press with 30 quick trickles poured before it. That took 0.07 seconds, or 0.26 on a processor
  four times slower.
- Closing the help from outside it, a finger that's down as the supper ends, a second finger that
  slips, turning the phone during a hold, a pen, and dragging with the page's text selected.
- Back and Forward between guest nights, and sound that's missing, interrupted or won't resume.
- The gaps that README.md names and the review above didn't list.

### Bugs

**1. The gauge's tooltip covers the big button, and a hold that begins there is lost.**

- Input: with a mouse, on Monday, rest on the gauge's column 12 until its tooltip shows. Move
  straight down to 20 pixels below the big button's top edge, and hold for 1.3 seconds.
- Right: the lid is held, and 7 is poured. README.md and the page both say to hold that button, and
  reading a column and then pressing is the usual way to play.
- Seen: the tooltip stays over the button's top 28 pixels of 56, and over part of its words. No
  froth builds and nothing is poured. A second press works. It happened in eight tries out of
  eight, from 10 to 26 pixels down, at 1280 by 720 and 1920 by 970. Three to five columns have so
  tall a tooltip on each of the four nights that I measured, and the rest cover 9 pixels.

**2. In high contrast, unplayed nights show three stars, and most of the gauge's dots vanish.**

- Input: open the page with forced colors, as Windows' contrast themes do. In Chromium's developer
  tools, that's "Emulate CSS media feature forced-colors: active". Light and dark both show it.
- Right: a night that has earned nothing doesn't look won. The gauge has a dot for each ladleful,
  as README.md says.
- Seen: on a first visit, Tuesday to Sunday each show three solid stars, in the text's full color.
  Once Monday has earned one, it shows one bright star and two dim ones, and so looks like the worst
  night of the week. The gauge shows only the moat's dots, so Monday's columns 1 to 7 are empty.
  The library's dots and the red columns are gone too, though the warning triangles stay.

### For the owner to decide

README.md names the first three as gaps or limits. I saw each one.

- **The recipe's marks lead a player who doesn't wait into a lost supper.** With a second between
  steps, all seven of the week's recipes still earn three stars, which teaches that waiting isn't
  needed. The same pace left a bowl short on 34 of guest nights 1 to 60, and on 20 of those no pour
  was red. On guest night 1, the owl gets 3 of 4 and the mouse 3 of 5. The recipe does say to let
  the stairs clear, but it marks each next size at once, and ends with "That's every step."
- **The game can go on asking for a hold when the supper can't be won.** On Thursday, pour 10, 10,
  10, 6 and 10. The dragon wants all of the 10 that are left, but the lips on its way always hold
  some back. The advice is still "Hold this button, the tower or the space bar."
- **One bad number in the saved record hides every night's stars.** I gave Friday 4 by hand, and
  three other nights' stars went too. The next win replaced the record. The old text was kept in
  storage as `record.unread`, but the page says nothing of either.
- **A double click on "Back to the soup" pours a ladleful, which counts against par.** The second
  press lands on whatever holds the lid behind the help. That happened at all four sizes that I
  tried, by mouse or by touch. So does a double tap on "Cook it again" or "On to Tuesday", at 360
  by 553 and 375 by 553.
- **On a phone, following a pour changes a tower that's out of view.** At 390 by 664, win guest
  night 42 by its recipe. None of the tower is on the screen while any of pours 4 to 9 can be
  tapped, so the player has to scroll up to see each one, and down again for the next.
- **A click that has no press and release does nothing on the big button.** Voice control and
  screen readers can send that kind, though I only sent one from a script. And on a Cyrillic
  layout, the F key doesn't switch fast soup.
