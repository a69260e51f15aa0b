.summary {
  position: absolute;
  right: 12px;
  bottom: 12px;
  display: grid;
  gap: 6px;
  box-sizing: border-box;
  width: 16rem;
  padding: 12px 16px;
  border-radius: 12px;
  background: rgb(27 24 48 / 0.92);
  pointer-events: none;
}
.summary.left { right: auto; left: 12px }
.summary h2 { font-size: 1.4rem }
.summary dl, .summary dd, .summary p { margin: 0 }
.summary dl { display: block }
.summary dl div { display: flex; justify-content: space-between }
.summary dt, .summary p { color: var(--soft) }
.summary dd { font-weight: 600 }
.summary p { font-size: 0.85rem }
.summary .won { color: var(--fading) }

.summary.both { gap: 4px; width: 22rem; padding: 10px 16px }
table { width: 100%; margin: 0; font-size: 0.85rem; line-height: 1.3 }
th, td {
  height: auto;
  padding: 0 0 0 8px;
  border: 0;
  background: none;
  font-size: inherit;
  text-align: right;
  white-space: nowrap;
}
th { font-weight: 400; color: var(--soft) }
tbody th { padding: 0; text-align: left }
.now { font-weight: 600 }

.dares h2 { display: flex; justify-content: space-between; align-items: baseline }
.dares h2 small { font-family: var(--font-sans); font-weight: 400; letter-spacing: 0 }
.dares small { display: block; font-size: 0.8rem; color: var(--soft) }
ul { display: grid; gap: 8px; margin: 8px 0 0; padding: 0; list-style: none }
li {
  display: flex;
  align-items: center;
  gap: 12px;
  margin: 0;
  padding: 6px 12px;
  border-radius: 10px;
  background: var(--panel);
  line-height: 1.3;
}
li span { display: flex; font-size: 1.2rem; color: #7d739f }
li.won span, li.won b { color: var(--fading) }

@media (max-width: 600px), (max-height: 420px) {
  .summary, .summary.left, .summary.both {
    right: 8px;
    bottom: 8px;
    left: 8px;
    gap: 2px;
    width: auto;
    padding: 8px 12px;
    font-size: 0.85rem;
  }
  .summary h2 { font-size: 1.1rem }
  .summary dl { display: flex; justify-content: space-between }
  .summary dl div { gap: 6px }
  .both table, .both p { font-size: 0.75rem; line-height: 1.25 }
}

/* On an upright phone it stands under the picture, which stage.css shortens for it. */
@media (max-width: 600px) and (min-height: 481px) {
  .summary.both { position: static; border-radius: 0; background: var(--panel) }
}

/* On a phone that's held sideways, there's room to keep to one side again. */
@media (min-width: 601px) and (max-height: 420px) {
  .summary { left: auto; max-width: 20rem }
  .summary.left { right: auto; left: 8px }
  .summary dl { gap: 12px }
  .summary p { font-size: 0.75rem }
}

/* A low picture has no room for a line for each figure, so there each try gets one. */
@media (min-width: 560px) and (max-height: 480px) {
  .summary.both { right: 8px; bottom: 8px; left: 8px; gap: 0; width: auto; max-width: none }
  .summary.both { padding: 4px 10px }
  .both h2 { font-size: 1rem }
  .both table, .both p { font-size: 0.75rem; line-height: 1.2 }
  table { display: grid; grid-template-rows: repeat(3, auto); grid-auto-flow: column }
  thead, tbody, tr { display: contents }
  thead th { padding: 0; text-align: left }
  tbody th { padding-left: 4px; text-align: right }
}
