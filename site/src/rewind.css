.rewind { display: flex; align-items: center; gap: 12px }

label { display: flex; flex: 1; align-items: center; gap: 10px; font-variant-numeric: tabular-nums }
label span { color: var(--soft) }
label b { min-width: 3.3rem; text-align: right; color: white }
label :global(input) { flex: 1; width: 0 }

.replay { background: var(--panel) }
.replay[aria-pressed="true"] { background: #544b82; color: #ffdcb0 }
