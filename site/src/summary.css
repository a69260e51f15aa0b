.summary {
  display: grid;
  align-content: center;
  gap: 6px;
  container-type: inline-size;
  box-sizing: border-box;
  padding: 12px;
  background: var(--panel);
}
.summary h2 { font-size: 1.4rem }
.summary dl, .summary dd, .summary p { margin: 0 }
.summary dl { display: block }
.summary dl div { display: flex; justify-content: space-between }
.summary dt, .summary p { color: var(--soft) }
.summary dd { font-weight: 600 }
.summary p { font-size: 0.85rem }
.summary .won { color: var(--fading) }

.summary.both { gap: 4px }
table { width: 100%; margin: 0; font-size: 0.85rem; line-height: 1.3 }
th, td {
  height: auto;
  padding: 0 0 0 8px;
  border: 0;
  background: none;
  font-size: inherit;
  text-align: right;
  text-wrap: balance;
}
th { font-weight: 400; color: var(--soft) }
tbody th { padding: 0; text-align: left }
.now { font-weight: 600 }

/* In a narrow card, only the tries' names and how they ended take two lines. */
tr + tr > * { white-space: nowrap }
@container (width < 19rem) { table { font-size: 0.75rem } }
