.chart-panel { margin: 0; padding: 8px 12px 0; border-radius: 14px; background: var(--panel) }
canvas { display: block; width: 100%; height: 160px }
.pickable { cursor: pointer }

figcaption {
  display: flex;
  flex-wrap: wrap;
  justify-content: space-between;
  gap: 2px 16px;
  margin: 0;
  font-size: 0.75rem;
}
figcaption span { display: flex; flex-wrap: wrap; gap: 0 10px }
b { color: white }
i { display: flex; align-items: center; gap: 5px; font-style: normal; color: var(--soft) }
i::before { content: ""; width: 14px; height: 3px; background: var(--soft) }
.bar::before { width: 3px; height: 12px }
.left::before { background: #7fe3f0 }
.right::before { background: #ffc46b }
.growing::before { background: var(--growing) }
.fading::before { background: var(--fading) }
.later::before { opacity: 0.3 }
.dot::before { width: 8px; height: 8px; border-radius: 50%; background: white }
.bump::before { width: 6px; height: 6px; background: #7d739f }
.pace::before { background: #7fa8ff }
.handle::before { background: #e58fe0 }
.outline::before { width: 6px; height: 12px; border: 1px solid #efe9f5; background: none }
.cross::before { content: "✕"; width: auto; height: auto; background: none; color: #efe9f5 }
.dashed::before { height: 0; border-top: 2px dashed #efe9f5; background: none }
