.dares h2 { display: flex; justify-content: space-between; align-items: baseline }
.dares h2 small { font-family: var(--font-sans); font-weight: 400; letter-spacing: 0 }
.dares small { display: block; font-size: 0.8rem; color: var(--soft) }
ul { display: grid; gap: 8px; margin: 8px 0 0; padding: 0; list-style: none }
li {
  display: flex;
  align-items: center;
  gap: 12px;
  margin: 0;
  padding: 6px 12px;
  border-radius: 10px;
  background: var(--panel);
  line-height: 1.3;
}
li span { display: flex; font-size: 1.2rem; color: #7d739f }
li.won span, li.won b { color: var(--fading) }
