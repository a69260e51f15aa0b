@import "stet/look";
@import "./layout.css";

@palette { color: #ffb45e; gray: cool }

:root {
  --radius: 10px;
  --font-heading: "Iowan Old Style", "Palatino Linotype", Palatino, Georgia, serif;
  --night: #1b1830;
  --panel: #262240;
  --glass: rgb(27 24 48 / 0.8);
  --soft: #c3bbdc;
  --growing: #ff8f7d;
  --fading: #8fe8b4;
  --line: #3d375c;
}

body, main { background: var(--night) }

h1 { font-size: 1.65rem; line-height: 1.1; color: #ffdcb0 }
header p { margin: 6px 0 0; color: var(--soft) }
h2 { margin: 0; font-family: var(--font-heading); font-size: 1.25rem; color: #ffdcb0 }
