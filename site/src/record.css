.record {
  grid-area: record;
  margin: 0;
  padding: 8px 12px 0;
  border-radius: 14px;
  background: var(--panel);
}
canvas { display: block; width: 100%; height: 104px }
.pickable { cursor: pointer }

figcaption {
  display: flex;
  flex-wrap: wrap;
  justify-content: space-between;
  gap: 2px 24px;
  margin: 0;
  font-size: 0.75rem;
}
figcaption span { display: flex; flex-wrap: wrap; gap: 0 10px }
b { color: white }
i { display: flex; align-items: center; gap: 5px; font-style: normal; color: var(--soft) }
i::before { content: ""; width: 14px; height: 3px; background: var(--soft) }
.bar::before { width: 3px; height: 12px }
.left::before { background: #7fe3f0 }
.right::before { background: #ffc46b }
.growing::before { background: var(--growing) }
.fading::before { background: var(--fading) }

@media (max-width: 900px) { canvas { height: 208px } }
