@import "stet/look";

@palette { color: #8fdc3c }

:root {
  color-scheme: dark;
  --font-heading: "Iowan Old Style", "Palatino Linotype", Palatino, Georgia, serif;
  --radius: 10px;
  --side: 1.25rem;
  --panel: #181128;
  --well: #0f0a1c;
  --edge: #392c57;
  --cream: #fff4dc;
  --dim: #b9aed3;
  --soup: #a6f04a;
  --gold: #ffd76a;
  --alarm: #ff5d5d;

  /* It's always night here, so the look's own colors are set once, for light and dark devices. */
  --background: #181128;
  --foreground: #fff4dc;
  --card: #181128;
  --popover: #261c3e;
  --muted: #261c3e;
  --muted-foreground: #b9aed3;
  --secondary: #33275a;
  --accent: #33275a;
  --border: #392c57;
}

body { margin: 0; background: var(--panel); }

.game {
  display: grid;
  grid-template: "stage header" auto "stage week" auto "stage story" auto "stage desk" minmax(0, 1fr) / minmax(0, 1fr) clamp(22rem, 33vw, 30rem);
  height: 100dvh;
  background: var(--panel);
  color: var(--cream);
}

.game > header { grid-area: header; display: flex; align-items: center; padding: 0.7rem var(--side) 0.5rem; }
h1 { margin: 0 auto 0 0; color: var(--soup); font-size: 1.5rem; white-space: nowrap; }

.desk { grid-area: desk; display: flex; flex-direction: column; gap: 0.8rem; margin: 0.8rem 0 0; padding: 0 var(--side) 1rem; overflow-y: auto; }

.stage, .hold-area { user-select: none; -webkit-user-select: none; -webkit-touch-callout: none; -webkit-tap-highlight-color: transparent; }
.stage { grid-area: stage; position: relative; background: #0f0d29; cursor: pointer; touch-action: pan-y pinch-zoom; }
.stage canvas { position: absolute; inset: 0; width: 100%; height: 100%; }
