/* layout.css sizes the stage and the picture. What floats over the picture goes by its size. */
.stage {
  overflow: hidden;
  border-radius: 14px;
  font-variant-numeric: tabular-nums;
  user-select: none;
}
.picture { container-type: size }

#scene { position: absolute; inset: 0; width: 100%; height: 100%; cursor: grab; touch-action: none }
#scene.gripped { cursor: grabbing }

.readings, .cutaway, .ahead, .invitation { position: absolute; pointer-events: none }
.verdict, .mark, .tally, .cutaway, .ahead, .invitation {
  margin: 0;
  padding: 8px 14px;
  border-radius: 12px;
  background: var(--glass);
}

.readings {
  inset: 12px 12px auto;
  display: flex;
  justify-content: space-between;
  align-items: start;
  gap: 4px;
}

.remarks, .marks { display: flex; align-items: start; gap: 4px }
.remarks { flex-direction: column }
.marks { flex-wrap: wrap }
.mark { display: grid; padding: 4px 14px; font-size: 0.75rem; color: var(--soft) }
.mark b { font-size: 0.85rem; color: #bfe3ff }
.practice b { color: #ffdcb0 }

.verdict { display: grid; min-width: 11rem; color: var(--soft) }
.verdict strong { font: 700 1.5rem / 1.2 var(--font-heading); color: white }
.verdict .growing { color: var(--growing) }
.verdict .fading { color: var(--fading) }

.tally { display: flex; flex: none; gap: 22px; text-align: right }
.tally div { min-width: 3.6rem }
.tally dt { font-size: 0.75rem; color: var(--soft) }
.tally dd { margin: 0; font-size: 1.25rem; font-weight: 600 }

.ahead { right: 12px; bottom: 12px; min-width: 8rem; text-align: center }

.invitation { right: 12px; bottom: 12px; font-size: 0.85rem; color: var(--soft) }
.invitation > * { display: block }
.invitation strong { font-size: 1.15em; color: #ffdcb0 }

/* A wide picture has no room under the bin, so the words keep to the right of it. The bin is in the
   middle, which leaves 50cqw. Of that, 12px is the words' margin, and 15cqh is for the bin: it's
   0.6 m, since picture/camera.stet makes a meter there at most a quarter of the height. */
@container (aspect-ratio > 0.95) {
  .invitation { box-sizing: border-box; max-width: calc(50cqw - 15cqh - 12px) }
}

.cutaway { left: 12px; bottom: 12px; padding: 4px 4px 6px; text-align: center }
.cutaway canvas { display: block; width: 8.5rem; height: 7.5rem }
.cutaway figcaption { margin: 0; font-size: 0.75rem; color: var(--soft) }

/* A small picture, as on a phone that's upright or sideways. */
@container (width <= 32rem) or (height <= 20rem) {
  .readings { inset: 8px 8px auto }
  .verdict, .tally, .ahead { padding: 6px 8px; font-size: 0.8rem }
  .mark { padding: 2px 10px }
  .mark b { font-size: 0.75rem }
  .verdict { min-width: 7rem }
  .verdict strong { font-size: 1.15rem }
  .tally { flex-direction: column; gap: 0 }
  .tally div { display: flex; justify-content: space-between; align-items: baseline; gap: 8px }
  .tally dd { font-size: 0.85rem }
  .ahead { right: 8px; bottom: 8px; min-width: 0 }
  .invitation {
    right: 8px;
    bottom: 8px;
    margin-left: 6.2rem;
    padding: 6px 10px;
    font-size: 0.75rem;
  }
  .invitation .wide-only { display: none }
  .cutaway { left: 8px; bottom: 8px }
  .cutaway canvas { width: 4.5rem; height: 4.2rem }
}

/* Held sideways, it has more room beside the verdict than under it. */
@container (width >= 30rem) and (height <= 20rem) {
  .remarks { flex-direction: row }
}
