/* Where the page's parts stand. Every rule that goes by the window's size is in this sheet, and
   src/layout.tests tries both sides of each size.

   The page has     two columns          if the window is over 900 wide
                    one column           otherwise
   The title comes  after the controls   in one column, if the window is low or within 600 by 600
   The card stands  inside the picture   from 1264 wide, unless the window is low
                    beside it            from 568 wide
                    under it             otherwise

   A low window is at most 480 high, as a sideways phone is, and a narrow one at most 600 wide.
   In both, the card has smaller print. The narrowest sideways phone is 568 wide. 1264 is written as
   79rem, because the card and the side panel are in rem, and need more room in a larger font.

   A view's own sheet comes after this one, so a rule that overrides it begins with `main`. */

/* ---- The page ---- */

main {
  display: grid;
  grid-template:
    "stage header" auto
    "stage side" minmax(16.5rem, 1fr)
    "controls side" auto
    "rewind side" auto
    "chart side" auto
    / minmax(0, 1fr) 20rem;
  gap: 12px 20px;
  box-sizing: border-box;
  min-height: 100dvh;
  max-width: 110rem;
  margin: 0 auto;
  padding: 16px;
}

main > header { grid-area: header }
.stage { grid-area: stage }
.controls { grid-area: controls }
.rewind { grid-area: rewind }
.chart-panel { grid-area: chart }
aside { grid-area: side; display: grid; align-content: start; gap: 16px; overflow-y: auto }

/* In two columns, the side panel scrolls by itself, and doesn't make the page any taller. */
@media (width > 900px) { aside { contain: size } }

/* In a low window, the stage's own height holds, and not its row's. */
@media (width > 900px) and (height <= 480px) {
  main { grid-template-rows: auto 1fr auto auto auto }
}

@media (width <= 900px) {
  main {
    grid-template:
      "header" auto
      "stage" auto
      "controls" auto
      "rewind" auto
      "chart" auto
      "side" auto
      / minmax(0, 1fr);
    min-height: 0;
    padding: 12px;
  }

  /* At this height, picture/chart.stet wraps the lane into two rows. */
  main #chart { height: 320px }
}

/* Where the title would push the picture off the screen, it comes after the controls. */
@media (width <= 600px) and (height <= 600px), (width <= 900px) and (height <= 480px) {
  main { grid-template-areas: "stage" "controls" "rewind" "header" "chart" "side" }
}

/* ---- The stage: the picture, which shrinks to make way for the closing card ---- */

.stage { position: relative; display: grid; grid-template: "picture card" 1fr / 1fr auto }
.picture { grid-area: picture; position: absolute; inset: 0 }
.closing { grid-area: card; display: grid }

/* A finger on the picture doesn't scroll, so it leaves some of the screen free for that. */
@media (width <= 900px), (height <= 480px) { .stage { min-height: min(26rem, 75dvh) } }

/* The card under the picture. */
@media (width < 568px) {
  .stage {
    grid-template: "picture" minmax(12rem, 1fr) "card" auto / minmax(0, 1fr);
    min-height: min(26rem, 100dvh - 5rem);
  }
}

/* The card beside the picture takes some 2rem less than half of the stage, so that the picture has
   more. In one column, the page's padding leaves a half of 50vw - 0.75rem. In two, the padding, the
   gap and the side panel leave 50vw - 11.625rem. */
@media (width >= 568px) { .summary { width: clamp(14.5rem, 50vw - 3.25rem, 22rem) } }
@media (width > 900px) { .summary { width: clamp(14.5rem, 50vw - 13.75rem, 22rem) } }

/* The card inside a picture that's wide enough for it to keep to one side of the bin. */
@media (width >= 79rem) and (height > 480px) {
  main .summary {
    position: absolute;
    right: 12px;
    bottom: 12px;
    width: 16rem;
    padding: 12px 16px;
    border-radius: 12px;
    background: rgb(27 24 48 / 0.92);
    pointer-events: none;
  }
  main .summary.left { right: auto; left: 12px }
  main .summary.both { width: 22rem; padding: 10px 16px }
}

/* ---- Narrow and low windows ---- */

@media (width <= 600px), (height <= 480px) {
  main .mark span { display: none }
  main .summary, main .summary.both { gap: 2px; padding: 6px 12px; font-size: 0.85rem }
  main .summary h2 { font-size: 1.1rem }
  main .summary :is(table, p) { font-size: 0.75rem; line-height: 1.25 }
}

/* The sliders need all the length that they can get. So the pull's go under the buttons, and
   Moment goes under its words. */
@media (width <= 600px) {
  main .take { flex: 1 1 10rem }
  main .controls label { order: 1 }
  main .rewind label { flex-wrap: wrap; justify-content: space-between; gap: 4px }
  main .rewind input { flex-basis: 100%; order: 1 }
}
