@import "stet/look";
@palette { color: #5b86c8 }

:root {
  --font-size: 14px;
  --font-heading: Georgia, "Times New Roman", serif;

  /* What stands beside the picture leaves it enough for a cloth that's 120px across. */
  --side-width: min(24rem, 100vw - 296px);
}

html, body { margin: 0; height: 100%; overflow: hidden; background: #111a2e; }
main { display: grid; grid-template: minmax(0, 1fr) auto / minmax(0, 1fr); height: 100dvh; }

.picture { position: relative; overflow: hidden; user-select: none; }
canvas { position: absolute; inset: 0; width: 100%; height: 100%; touch-action: none; cursor: grab; }
canvas.pressed { cursor: grabbing; }

.tag, .notice { position: absolute; translate: -50% -50%; pointer-events: none; white-space: nowrap; }
.tag { padding: 0 0.7em; border-radius: 1em; font: italic 0.95rem/1.35 var(--font-heading); color: #f3e7cf; background: #2b1c12; }
.peg { position: absolute; aspect-ratio: 1; translate: -50% 0; pointer-events: none; }
.peg:focus-visible { outline: 3px solid #111a2e; outline-offset: 3px; }
.notice { left: 50%; top: 50%; margin: 0; font: italic 1.4rem var(--font-heading); color: #dfe7f5; }
.trouble { position: absolute; left: 0; top: 0; margin: 0; padding: 0 0.7em; border-radius: 0 0 0.5em; font-size: 0.9rem; color: #f3e7cf; background: #2b1c12; pointer-events: none; }

/* The desk keeps one height whichever tool is chosen, so that the picture doesn't jump. */
footer { display: grid; grid-template-columns: minmax(0, 1fr); gap: 0.5rem; padding: 0.6rem 1rem; color: #dfe7f5; background: #111a2e; }
.tools, .notes { display: flex; align-items: center; gap: 0.5rem 1.2rem; }
.tools { column-gap: 0.8rem; }
.tools button, .tools label { flex: none; white-space: nowrap; }
.tools [role=tablist] { flex: none; }
.choices { display: flex; flex: 1; flex-wrap: wrap; align-items: center; gap: 0.35rem; min-width: 0; margin: 0; padding: 2px; }
.choices button, .finishing button { padding-inline: 0.6rem; }
.tools :is(button:not(.primary, [role=tab]), select) { background-color: #223052; }
.tools button:not(.primary, [role=tab], :disabled):hover { background-color: #2e406b; }
.tools .choices button[aria-pressed=true]:enabled { color: #111a2e; background-color: #dfe7f5; }
.choices select { flex: none; width: auto; margin-left: 0.6rem; }
.invitation { margin-left: 0.6rem; white-space: nowrap; color: #9eadc8; }
.choices label { margin-left: 0.6rem; }
.finishing { display: flex; gap: 0.35rem; }

.choices:has(.plan) { min-height: 0; }
.plan { flex-basis: 100%; height: clamp(8rem, min(28dvh, 100dvh - 27rem), 24rem); overflow-y: auto; overscroll-behavior: contain; font-size: 14px; background: #18233d; }
.plan ol { margin: 0; padding: 0; list-style: none; }
.plan li { display: grid; grid-template-columns: 3.75rem minmax(0, 1fr) auto; align-items: center; gap: 0.35rem 0.6rem; margin: 0; padding: 0.35rem 0.5rem; border-bottom: 1px solid #111a2e; }
.plan svg { width: 100%; border-radius: 4px; }
.plan p { margin: 0; font-variant-numeric: tabular-nums; }
.plan .remark { padding: 0.6rem; color: #f3e7cf; }
.plan button { font-size: inherit; }
.plan .to-here { grid-area: 1 / 3; width: 4.5rem; height: auto; padding-block: 0.2rem; line-height: 1.25; white-space: normal; }
.changes { display: flex; flex-wrap: wrap; grid-column: 1 / -1; align-items: center; gap: 0.35rem 0.5rem; color: #9eadc8; }
.plan .changes label { display: flex; align-items: center; gap: 0.25rem; margin: 0; font-size: inherit; }
.changes input { width: 3.6rem; padding-inline: 0.4rem; }
.changes [role=alert] { flex-basis: 100%; color: #ffb4a6; }

/* In a wide window the steps stand above the desk, and the picture makes room beside them. */
@media (min-width: 640px) and (orientation: landscape) {
  footer { position: relative; }
  main:has(.plan) .picture { margin-right: var(--side-width); }
  .plan { position: absolute; right: 0; bottom: 100%; width: var(--side-width); height: calc(100dvh - 100%); }
}

.notes h1 { margin: 0; font-size: 1.05rem; font-style: italic; font-weight: normal; white-space: nowrap; color: #f3e7cf; }
.notes p { margin: 0; white-space: nowrap; font-variant-numeric: tabular-nums; }
.notes [role=status] { flex: 1; min-width: 0; overflow: hidden; text-overflow: ellipsis; }
.bundle, .ledger { color: #9eadc8; }
.ledger span { white-space: nowrap; }
.green { color: #b4d063; }
.blue { color: #8fb8f5; }
.rinsed { color: #9fd8d6; }

@media (max-width: 1240px) {
  .notes h1 { position: absolute; clip-path: inset(50%); }
  .invitation { display: none; }
}

/* Buttons are larger under a finger. */
@media (max-width: 1350px), (max-width: 1480px) and (pointer: coarse) {
  .tools { flex-wrap: wrap; justify-content: space-between; gap: 0.35rem; }
  .choices { flex-basis: 100%; order: 1; }
}

@media (max-width: 1000px) {
  .notes { flex-wrap: wrap; justify-content: space-between; gap: 0 1.2rem; }
  .notes [role=status] { flex-basis: 100%; }
}

@media (max-width: 760px) {
  footer { padding: 0.4rem 0.6rem; }
  .choices { order: 0; }
  .tag, .trouble { font-size: 0.75rem; }
  .finishing, .tools .finishing button { flex: 1; }
  .notes { column-gap: 0.5rem; font-size: 0.8rem; }
  .notes [role=status] { flex-basis: 0; height: 2lh; white-space: normal; }
  .notes .bundle { width: 9.5ch; text-align: right; white-space: normal; }
  .bundle span { display: inline-block; }
  .ledger { flex-basis: 100%; }
}

@media (max-width: 715px) {
  .choices { align-content: start; min-height: 5.25rem; }
}

@media (max-width: 795px) and (pointer: coarse) {
  .choices { align-content: start; min-height: 6.125rem; }
}

/* The ledger has its second line from the start, so that the picture doesn't jump in a dip. */
@media (max-width: 500px) {
  .notes .ledger { min-height: 2lh; white-space: normal; }
}

/* The Fold tools have to fit in two rows, and the finishing buttons in one. */
@media (max-width: 420px) {
  .choices { column-gap: 0.25rem; }
  .choices > button, .finishing button { padding-inline: 0.35rem; font-size: 14px; }
  .choices > label { margin-left: 0; font-size: 14px; }
}

@media (max-width: 350px) {
  .finishing svg { display: none; }
}

/* A phone on its side has no height to spare, so the tools stand beside the picture, and scroll. */
@media (orientation: landscape) and (min-width: 501px) and ((max-height: 450px) or (max-width: 639px)) {
  main { grid-template-columns: minmax(0, 1fr) clamp(272px, 42%, 24rem); background: #111a2e; }
  main:has(.plan) .picture { margin-right: 0; }
  footer { display: contents; }
  .tag, .trouble { font-size: 0.75rem; }

  .tools { display: grid; grid-area: 1 / 2 / 3; grid-template: auto minmax(0, 1fr) auto / minmax(0, 1fr); align-items: stretch; gap: 0.25rem; padding: 0 0.35rem 0.35rem; }
  .tools [role=tablist] { gap: 0; }
  .tools [role=tab], .tools .finishing button { flex: auto; }
  .tools button { padding-inline: 0.25rem; font-size: 14px; }
  .choices { order: 0; align-content: start; min-height: 0; overflow-y: auto; }
  .choices > button { padding-inline: 0.5rem; }
  .choices select { margin-left: 0; }
  .plan { position: static; width: auto; height: auto; overflow-y: visible; }
  .finishing { gap: 0.25rem; }
  .finishing svg { display: none; }

  .notes { flex-wrap: wrap; gap: 0 0.5rem; padding: 0.25rem 0 0.25rem 0.5rem; font-size: 0.75rem; line-height: 1.25; }
  .notes [role=status] { flex-basis: 0; height: 3lh; white-space: normal; }
  .notes .bundle { width: 9.5ch; text-align: right; white-space: normal; }
  .bundle span { display: inline-block; }
  .notes .ledger { flex-basis: 100%; min-height: 2lh; white-space: normal; }
}
