@import "stet/look";

@palette { color: #ffb45e; gray: cool }

:root {
  --radius: 10px;
  --font-heading: "Iowan Old Style", "Palatino Linotype", Palatino, Georgia, serif;
  --night: #1b1830;
  --panel: #262240;
  --glass: rgb(27 24 48 / 0.8);
  --soft: #c3bbdc;
  --line: #3d375c;
}

body { background: var(--night) }

main {
  display: grid;
  grid-template:
    "stage header" auto
    "stage side" minmax(0, 1fr)
    "controls side" auto
    "record side" auto
    / minmax(0, 1fr) 20rem;
  gap: 12px 20px;
  box-sizing: border-box;
  height: 100dvh;
  min-height: 36rem;
  max-width: 110rem;
  margin: 0 auto;
  padding: 16px;
  background: var(--night);
}

main > header { grid-area: header }
h1 { font-size: 1.65rem; line-height: 1.1; color: #ffdcb0 }

.stage { grid-area: stage; position: relative; overflow: hidden; border-radius: 14px }
#scene { position: absolute; inset: 0; width: 100%; height: 100% }

.cutaway {
  position: absolute;
  left: 12px;
  bottom: 12px;
  margin: 0;
  padding: 4px 4px 6px;
  border-radius: 12px;
  background: var(--glass);
  text-align: center;
  pointer-events: none;
}
.cutaway canvas { display: block; width: 8.5rem; height: 7.5rem }
.cutaway figcaption { margin: 0; font-size: 0.75rem; color: var(--soft) }

.controls { grid-area: controls; display: flex; align-items: center; gap: 12px 20px }
