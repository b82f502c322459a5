@import "stet/look";

@palette { color: #8fdc3c }

:root {
  color-scheme: dark;
  --font-heading: "Iowan Old Style", "Palatino Linotype", Palatino, Georgia, serif;
  --radius: 10px;
  --side: 1.25rem;
  --panel: #181128;
  --well: #0f0a1c;
  --edge: #392c57;
  --cream: #fff4dc;
  --dim: #b9aed3;
  --gold: #ffd76a;
  --alarm: #ff5d5d;

  /* These two are the picture's, from src/art/colors.stet. */
  --soup-rgb: 166 240 74;
  --library-rgb: 255 77 77;
  --soup: rgb(var(--soup-rgb));
}

/* It's always night here, so the page is always `dark`, with violet in place of the look's grays. */
:root:has(.dark) {
  --background: var(--panel);
  --foreground: var(--cream);
  --card: var(--panel);
  --popover: #261c3e;
  --muted: #261c3e;
  --muted-foreground: var(--dim);
  --secondary: #33275a;
  --accent: #33275a;
  --border: var(--edge);
}

body { margin: 0; background: var(--panel); }

.game {
  display: grid;
  grid-template:
    "stage header" auto
    "stage week" auto
    "stage story" auto
    "stage desk" minmax(0, 1fr)
    / minmax(0, 1fr) clamp(22rem, 33vw, 30rem);
  height: 100dvh;
  background: var(--panel);
  color: var(--cream);
}

.game > header {
  grid-area: header;
  display: flex;
  align-items: center;
  padding: 0.7rem var(--side) 0.5rem;
}

h1 {
  margin: 0 auto 0 0;
  color: var(--soup);
  font-size: clamp(1.25rem, 1.9vw, 1.5rem);
  white-space: nowrap;
}

.desk {
  grid-area: desk;
  display: flex;
  flex-direction: column;
  gap: 0.8rem;
  margin: 0.8rem 0 0;
  padding: 0 var(--side) 1rem;
  overflow-y: auto;
}

.stage, .hold-area {
  user-select: none;
  -webkit-user-select: none;
  -webkit-touch-callout: none;
  -webkit-tap-highlight-color: transparent;
}

.stage {
  grid-area: stage;
  position: relative;
  background: #0f0d29;
  cursor: pointer;
  touch-action: pinch-zoom;
}

.stage canvas {
  position: absolute;
  inset: 0;
  width: 100%;
  height: 100%;
}

/* A press goes through a tooltip, to the tower that it may be covering. */
.tip { pointer-events: none; }

/* A column's tooltip, which names no key, goes below it if the gauge is scrolled to the top of the
   window. The big button is there, so this lifts it back over the column's foot. */
.tip[data-side="bottom"]:not(:has(kbd)) { translate: 0 calc(-100% - 4px); }

/* On an upright screen, the tower and the button both have to be in view at once. */
@media (orientation: portrait) {
  :root { --side: 0.75rem; }

  .game {
    grid-template: "header" auto "week" auto "story" auto "stage" auto "desk" 1fr / minmax(0, 1fr);
    height: auto;
    min-height: 100dvh;
  }

  .game > header { padding-block: 0.3rem; }
  h1 { font-size: 1.25rem; }

  /* The look makes these taller on a touch screen, which the tower leaves no room for. */
  .game > header > button { min-height: 2rem; }
  .week [role="tab"] { min-height: 2.375rem; }

  /* The title, the tabs, the story, the gauge and the big button are allowed 392 pixels, which is
     a little more than they need, and the tower takes the rest. It stops shrinking at 272, which is
     what that leaves of a screen 664 high. It stops growing when its picture, which is 1000 by
     1060, fills the width. */
  .stage {
    --rest-of-game: 24.5rem;
    --shortest-tower: 17rem;
    height: clamp(var(--shortest-tower), 100svh - var(--rest-of-game), 106vw);
    margin-top: 0.5rem;
  }

  .desk { gap: 0.6rem; margin-top: 0.4rem; overflow: visible; }

  /* Only here does the page scroll, so only here may a sliding finger lose its hold to that. */
  .stage { touch-action: pan-y pinch-zoom; }
}

/* Under 664 pixels the tower can't shrink any more, so the story goes last and the gaps close up.
   That fits screens down to 360 by 553. A query can't use a variable, so 41.49rem stands for just
   under --shortest-tower plus --rest-of-game, which is 41.5rem, or the README's 664 pixels. */
@media (orientation: portrait) and (min-width: 360px) and (min-height: 553px)
  and (max-height: 41.49rem) {
  .game {
    grid-template: "header" auto "week" auto "stage" auto "desk" auto "story" 1fr / minmax(0, 1fr);
    box-sizing: border-box;
    padding-bottom: 1rem;
  }

  .game > header { padding-block: 0.1rem; }
  .stage { margin-top: 0.2rem; }
  .desk { margin-top: 0.2rem; padding-bottom: 0; }
  .hold-area { margin-top: -0.2rem; }
}

/* A phone on its side has little height to spare. */
@media (max-height: 32rem) and (orientation: landscape) {
  :root { --side: 0.75rem; }
  .game { grid-template-columns: minmax(0, 1fr) 50%; }
  .game > header { padding-block: 0.1rem; }
  h1 { font-size: 1.1rem; }
  .desk { gap: 0.5rem; margin-top: 0.4rem; }
}
