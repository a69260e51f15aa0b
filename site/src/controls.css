.controls { display: flex; flex-wrap: wrap; align-items: center; gap: 10px 24px }
.take { width: 10rem; height: 2.75rem; font-size: 1rem; font-weight: 600 }

label { flex: 1 1 9rem; gap: 4px; font-variant-numeric: tabular-nums }
label span { display: flex; justify-content: space-between; color: var(--soft) }
label b { color: white }
label :global(input) { width: 100% }

.tools { display: flex; gap: 6px }
.tools button { width: 2.5rem; height: 2.5rem; background: var(--panel) }
.tools button[aria-pressed="true"] { background: #544b82; color: #ffdcb0 }
