@import "stet/look";

@palette { color: #8fdc3c }

body { margin: 0; background: #150f26; }

.game { display: grid; grid-template-columns: minmax(0, 1fr) 26rem; height: 100dvh; }
.stage { position: relative; grid-area: 1 / 1; }
.stage canvas { position: absolute; width: 100%; height: 100%; }
