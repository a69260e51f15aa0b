.packing { display: grid; gap: 8px }

.bin {
  display: flex;
  flex-direction: column;
  justify-content: end;
  box-sizing: border-box;
  min-height: 11.5rem;
  padding: 8px 14px;
  border-top: 8px solid #f2c14e;
  border-radius: 6px 6px 26px 26px;
  background: #2b7a58;
}
.bin[inert] { opacity: 0.55 }
.nothing { margin: auto; text-align: center; color: white }

.bin :global(ul) { display: grid; gap: 4px; margin: 0; padding: 0; min-height: 0 }
.bin :global(li) {
  margin: 0;
  padding: 0 4px;
  border: 0;
  border-radius: 18px;
  background: #232033;
  color: #efe9f5;
}
.bin :global(li:has(.bag-light)) { background: #efe9f5; color: #232033 }
.bin :global(li button) { color: inherit }

.bag { display: flex; flex: 1; align-items: center; gap: 8px; height: 2.25rem }
.bag small { margin-left: auto; color: inherit }

.add { display: flex; gap: 8px }
.add button { flex: 1; background: var(--panel) }

p { margin: 0; font-size: 0.85rem }
#packing-hint { margin-top: -6px; color: var(--soft) }
