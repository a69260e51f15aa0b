.rewind { grid-area: rewind; display: flex; align-items: center; gap: 12px }

label { display: flex; flex: 1; align-items: center; gap: 10px; font-variant-numeric: tabular-nums }
label span { color: var(--soft) }
label b { min-width: 3.3rem; text-align: right; color: white }
label :global(input) { flex: 1; width: 0 }

.replay { background: var(--panel) }
.replay[aria-pressed="true"] { background: #544b82; color: #ffdcb0 }

/* On a phone the slider needs all the length that it can get, so its words go above it. */
@media (max-width: 600px) {
  label { flex-wrap: wrap; justify-content: space-between; gap: 4px }
  label :global(input) { flex-basis: 100%; order: 1 }
}
