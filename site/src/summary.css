.summary {
  display: grid;
  align-content: center;
  gap: 6px;
  container-type: inline-size;
  box-sizing: border-box;
  padding: 12px;
  background: var(--panel);
}
.summary h2 { font-size: 1.4rem }
.summary dl, .summary dd, .summary p { margin: 0 }
.summary dl { display: block }
.summary dl div { display: flex; justify-content: space-between }
.summary dt, .summary p { color: var(--soft) }
.summary dd { font-weight: 600 }
.summary p { font-size: 0.85rem }
.summary .won { color: var(--fading) }

.summary.both { gap: 4px }
table { width: 100%; margin: 0; font-size: 0.85rem; line-height: 1.3 }
th, td {
  height: auto;
  padding: 0 0 0 8px;
  border: 0;
  background: none;
  font-size: inherit;
  text-align: right;
  text-wrap: balance;
}
th { font-weight: 400; color: var(--soft) }
tbody th { padding: 0; text-align: left }
.now { font-weight: 600 }

/* In a narrow card, only the tries' names and how they ended take two lines. */
tr + tr > * { white-space: nowrap }
@container (width < 19rem) { table { font-size: 0.75rem } }

/* Beside the picture, it takes nearly half of the stage, which the side panel narrows past 900. */
@media (width >= 568px) { .summary { width: clamp(14.5rem, 50vw - 3.25rem, 22rem) } }
@media (width > 900px) { .summary { width: clamp(14.5rem, 50vw - 13.75rem, 22rem) } }

@media (max-width: 600px), (max-height: 480px) {
  .summary, .summary.both { gap: 2px; padding: 6px 12px; font-size: 0.85rem }
  .summary h2 { font-size: 1.1rem }
  .summary table, .summary p { font-size: 0.75rem; line-height: 1.25 }
}

/* A picture this wide has room for the card inside it, to one side of the bin. */
@media (min-width: 79rem) and (min-height: 481px) {
  .summary {
    position: absolute;
    right: 12px;
    bottom: 12px;
    width: 16rem;
    padding: 12px 16px;
    border-radius: 12px;
    background: rgb(27 24 48 / 0.92);
    pointer-events: none;
  }
  .summary.left { right: auto; left: 12px }
  .summary.both { width: 22rem; padding: 10px 16px }
}
