@import "stet/look";

@palette { color: #ffb45e; gray: cool }

:root {
  --radius: 10px;
  --font-heading: "Iowan Old Style", "Palatino Linotype", Palatino, Georgia, serif;
  --night: #1b1830;
  --panel: #262240;
  --glass: rgb(27 24 48 / 0.8);
  --soft: #c3bbdc;
  --growing: #ff8f7d;
  --fading: #8fe8b4;
  --line: #3d375c;
}

body { background: var(--night) }

main {
  display: grid;
  grid-template:
    "stage header" auto
    "stage side" minmax(16.5rem, 1fr)
    "controls side" auto
    "rewind side" auto
    "chart side" auto
    / minmax(0, 1fr) 20rem;
  gap: 12px 20px;
  box-sizing: border-box;
  min-height: 100dvh;
  max-width: 110rem;
  margin: 0 auto;
  padding: 16px;
  background: var(--night);
}

main > header { grid-area: header }
h1 { font-size: 1.65rem; line-height: 1.1; color: #ffdcb0 }
header p { margin: 6px 0 0; color: var(--soft) }
h2 { margin: 0; font-family: var(--font-heading); font-size: 1.25rem; color: #ffdcb0 }

aside { grid-area: side; display: grid; align-content: start; gap: 16px; overflow-y: auto }

/* Beside the picture it scrolls by itself, and doesn't make the page any taller. */
@media (min-width: 901px) { aside { contain: size } }

/* In a low window, stage.css gives the picture its height. */
@media (width > 900px) and (max-height: 480px) {
  main { grid-template-rows: auto 1fr auto auto auto }
}

@media (max-width: 900px) {
  main {
    grid-template:
      "header" auto
      "stage" auto
      "controls" auto
      "rewind" auto
      "chart" auto
      "side" auto
      / minmax(0, 1fr);
    min-height: 0;
    padding: 12px;
  }
}

/* Where the title would push the picture off the screen, it comes after the controls. */
@media (max-width: 600px) and (max-height: 600px), (max-width: 900px) and (max-height: 480px) {
  main { grid-template-areas: "stage" "controls" "rewind" "header" "chart" "side" }
}
