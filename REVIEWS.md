# Reviews

## 2027-01-09, at ed52879

Two bugs, both on touch screens. I found no lost stars, no wrong count of soup and no panic.

### What I tried

All of it was on the built page in Chromium, with an emulated touch screen and not a real phone.

- The ticket's cases 1 to 4 in real time.
- All 999 guest recipes with fast soup on and random timing. Each earned three stars, and each
  night's story was true of its bowls.
- 400 random suppers, with blown lids and F pressed at random. The totals, each pour's account, the
  stars and the second of rattling were right. So were the gauge's dots for every pour that had the
  stairs to itself.
- Keys with the focus on a tab or in the help, held keys, double clicks, two fingers, 17 odd
  addresses and 14 odd guest numbers.
- Two tabs at once, a record that changed behind the page's back, a damaged one, and storage that's
  full or refused.
- 25 screen sizes on eight nights, with a mouse and with a touch screen.

### Bugs

**1. On a touch screen of 360 by 553, the big button is cut off.**

- Input: open the page at that size with a touch screen, as any phone has. In a page test, that's
  `tab = open_blank_tab(); tab.add_touch_screen(); tab.resize(360, 553); tab.visit("/")`.
- Right: the title, its five buttons, the tabs, the tower, the gauge and the big button are all
  wholly in view. The ticket's case 8 says so, and README.md promises the last three on any upright
  screen of at least that size.
- Seen: the button runs from y = 515 to 571, so 18 of its 56 pixels are off the screen, on every
  night that I tried. Starting over scrolls it into view, and then the title and the five buttons
  are cut in half. It's the same at 375 by 553, and the button is still cut at 360 by 570. It's
  cut by 3 pixels on Monday at 360 by 664, 360 by 740, 375 by 667 and 390 by 664, and on Thursday at
  the first two. With a mouse, all of these sizes fit.

**2. A second finger's tap on Fast soup is ignored if the hold ends first.**

- Input: on Monday, hold the big button with one finger. Then either put a second finger on Fast
  soup, lift the first to pour, and lift the second 60 ms later; or keep the first down until the
  lid blows off, and tap Fast soup with the second.
- Right: fast soup comes on. The ticket and README.md say that it can be switched at any moment, and
  the same tap works while the lid is still down.
- Seen: it stayed off, both ways, in four tries out of four. Tapping again with one finger works.

### For the owner to decide

README.md names the first four as limits. I saw each one.

- **Fast soup can cost a slightly slow chase all of the dragon's soup.** On Thursday, pour 4, pause
  for 0.8 seconds and pour 10. The dragon gets 9 with the switch off, and none with it on. At half a
  second it gets 10 either way. The help says that fast soup "costs no stars, and leaves you the
  usual time for a hold or a chase".
- **Thursday's recipe can lose when it's followed as the help says.** With half a second's pause in
  each chase, and each ten held for 2.54 seconds, the dragon ends with 8 of 10. The owner has
  already accepted this one.
- **Reloading after "That's enough for everyone" loses that supper's stars.** On Monday, pour 7, 6
  and 5, and reload a second after the last. Monday has none, where starting over would keep three.
- **With other soup on the stairs, the gauge's dots can be wrong, with nothing to say so.** That
  happened to 20 of the 1,561 random pours that I compared. None that looked safe put its soup in
  the library.
- **Fast soup does little for a supper's last wait,** if that was being hurried already. Monday's
  waits after 7, 6 and 5 are 7.4, 8.3 and 3.6 seconds with it off, and 2.9, 3.2 and 3.0 with it on.
  That's what the ticket's case 3 asks for, but README.md's "a third of the time" doesn't mention
  it.
- **On a phone that's on its side, the big button can be mostly out of view.** On a touch screen of
  667 by 331, Monday opens with 8 of its 56 pixels showing. Nothing promises that this size fits,
  and the tower can still be held.
