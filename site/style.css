/*
  The page is a picture and a desk, which has the tools and, under them, the notes. The rules for
  those parts come first, and then the three layouts. A window has just one of them.

  Wide      The desk is below the picture, in as few rows as will fit.
  Narrow    The desk is below the picture, with a row for each part, as on an upright phone.
  Sideways  The tools stand beside the picture and scroll, as on a phone that's on its side.

  The desk keeps one height whichever tool is chosen, so that the picture doesn't jump. Plan is the
  exception: unless its steps can stand beside the picture, they take some of its height.
*/
@import "stet/look";
@palette { color: #5b86c8 }

:root {
  --font-size: 14px;
  --font-heading: Georgia, "Times New Roman", serif;

  /* The picture is kept this wide when anything stands beside it, for a cloth that's 120px across. */
  --least-picture: 296px;
}

html, body { margin: 0; height: 100%; overflow: hidden; background: #111a2e; }
main { display: grid; grid-template: minmax(0, 1fr) auto / minmax(0, 1fr); height: 100dvh; }

/* ## The picture */

.picture { position: relative; overflow: hidden; user-select: none; }
canvas { position: absolute; inset: 0; width: 100%; height: 100%; touch-action: none; cursor: grab; }
canvas.pressed { cursor: grabbing; }

.tag, .notice { position: absolute; translate: -50% -50%; pointer-events: none; white-space: nowrap; }
.tag { padding: 0 0.7em; border-radius: 1em; font: italic 0.95rem/1.35 var(--font-heading); color: #f3e7cf; background: #2b1c12; }
.peg { position: absolute; aspect-ratio: 1; translate: -50% 0; pointer-events: none; }
.peg:focus-visible { outline: 3px solid #111a2e; outline-offset: 3px; }
.notice { left: 50%; top: 50%; margin: 0; font: italic 1.4rem var(--font-heading); color: #dfe7f5; }
.trouble { position: absolute; left: 0; top: 0; margin: 0; padding: 0 0.7em; border-radius: 0 0 0.5em; font-size: 0.9rem; color: #f3e7cf; background: #2b1c12; pointer-events: none; }

/* ## The tools */

footer { display: grid; grid-template-columns: minmax(0, 1fr); gap: 0.5rem; color: #dfe7f5; background: #111a2e; }
.tools button, .tools label { flex: none; white-space: nowrap; }
.tools [role=tablist] { flex: none; }
.choices { display: flex; flex: 1; flex-wrap: wrap; align-content: start; align-items: center; gap: 0.35rem; min-width: 0; margin: 0; padding: 2px; }
.choices button, .finishing button { padding-inline: 0.6rem; }
.tools :is(button:not(.primary, [role=tab]), select) { background-color: #223052; }
.tools button:not(.primary, [role=tab], :disabled):hover { background-color: #2e406b; }
.tools .choices button[aria-pressed=true]:enabled { color: #111a2e; background-color: #dfe7f5; }
.choices select { flex: none; width: auto; margin-left: 0.6rem; }
.invitation { margin-left: 0.6rem; white-space: nowrap; color: #9eadc8; }
.choices label { margin-left: 0.6rem; }
.finishing { display: flex; gap: 0.35rem; }

/* ## A plan's steps */

.plan { flex-basis: 100%; height: clamp(8rem, min(28dvh, 100dvh - 27rem), 24rem); overflow-y: auto; overscroll-behavior: contain; font-size: 14px; background: #18233d; }
.plan ol { margin: 0; padding: 0; list-style: none; }
.plan li { display: grid; grid-template-columns: 3.75rem minmax(0, 1fr) auto; align-items: center; gap: 0.35rem 0.6rem; margin: 0; padding: 0.35rem 0.5rem; border-bottom: 1px solid #111a2e; }
.plan svg { width: 100%; border-radius: 4px; }
.plan p { margin: 0; font-variant-numeric: tabular-nums; }
.plan .remark { padding: 0.6rem; color: #f3e7cf; }
.plan button { font-size: inherit; }
.plan .to-here { grid-area: 1 / 3; width: 4.5rem; height: auto; padding-block: 0.2rem; line-height: 1.25; white-space: normal; }
.changes { display: flex; flex-wrap: wrap; grid-column: 1 / -1; align-items: center; gap: 0.35rem 0.5rem; color: #9eadc8; }
.plan .changes label { display: flex; align-items: center; gap: 0.25rem; margin: 0; font-size: inherit; }
.changes input { width: 3.6rem; padding-inline: 0.4rem; }
.changes [role=alert] { flex-basis: 100%; color: #ffb4a6; }

/* A wide or narrow window that's landscape has room for the steps beside the picture. */
@media (orientation: landscape) and (width >= 640px) and (height > 450px) {
  main { --steps-width: min(24rem, 100vw - var(--least-picture)); }
  main:has(.plan) .picture { margin-right: var(--steps-width); }
  footer { position: relative; }
  .plan { position: absolute; right: 0; bottom: 100%; width: var(--steps-width); height: calc(100dvh - 100%); }
}

/* ## The notes */

.notes { display: flex; align-items: center; }
.notes h1 { margin: 0; font-size: 1.05rem; font-style: italic; font-weight: normal; white-space: nowrap; color: #f3e7cf; }
.notes p { margin: 0; white-space: nowrap; font-variant-numeric: tabular-nums; }
.notes [role=status] { flex: 1; min-width: 0; overflow: hidden; text-overflow: ellipsis; }
.bundle, .ledger { color: #9eadc8; }
.ledger span { white-space: nowrap; }
.green { color: #b4d063; }
.blue { color: #8fb8f5; }
.rinsed { color: #9fd8d6; }

/* In any layout, the title and the invitation are the first words to go. A screen reader still has the title. */
@media (width <= 1240px) {
  .notes h1 { position: absolute; clip-path: inset(50%); }
  .invitation { display: none; }
}

/* The narrow and sideways layouts both set the hint beside the count of layers, over the ledger. */
@media (width <= 760px) or (height <= 450px) {
  .tag, .trouble { font-size: 0.75rem; }
  .notes { flex-wrap: wrap; column-gap: 0.5rem; }
  .notes [role=status] { white-space: normal; }
  .notes .bundle { width: 9.5ch; text-align: right; white-space: normal; }
  .bundle span { display: inline-block; }
  .ledger { flex-basis: 100%; }
}

/* ## Wide */

@media (width > 760px) and (height > 450px) {
  footer { padding: 0.6rem 1rem; }
  .tools { display: flex; align-items: center; column-gap: 0.8rem; }
  .notes { column-gap: 1.2rem; }

  /* The choices get a row of their own. That happens sooner under a finger, since buttons are larger. */
  @media (width <= 1350px) or ((width <= 1480px) and (pointer: coarse)) {
    .tools { flex-wrap: wrap; justify-content: space-between; gap: 0.35rem; }
    .choices { flex-basis: 100%; order: 1; }
  }

  /* The hint gets a line of its own. */
  @media (width <= 1000px) {
    .notes { flex-wrap: wrap; justify-content: space-between; }
    .notes [role=status] { flex-basis: 100%; }
  }

  /* Under a finger, Fold's choices wrap at about this width, so the other tools keep two rows too. */
  @media (width <= 795px) and (pointer: coarse) {
    .choices:not(:has(.plan)) { min-height: 6.125rem; }
  }
}

/* ## Narrow */

@media (width <= 760px) and ((orientation: portrait) or (width < 501px) or ((width > 639px) and (height > 450px))) {
  footer { padding: 0.4rem 0.6rem; }
  .tools { display: flex; flex-wrap: wrap; align-items: center; gap: 0.35rem; }
  .choices { flex-basis: 100%; }
  .finishing, .tools .finishing button { flex: 1; }
  .notes { font-size: 0.8rem; }
  .notes [role=status] { height: 2lh; }

  /* Each tool keeps Fold's two rows. With a mouse Fold wraps at about 715px, and under a finger always. */
  @media (width <= 715px) { .choices:not(:has(.plan)) { min-height: 5.25rem; } }
  @media (pointer: coarse) { .choices:not(:has(.plan)) { min-height: 6.125rem; } }

  /* The ledger has its second line from the start, so that the picture doesn't jump in a dip. */
  @media (width <= 500px) { .notes .ledger { min-height: 2lh; white-space: normal; } }

  /* Fold's choices still have to fit in two rows, and the finishing buttons in one. */
  @media (width <= 420px) {
    .choices { column-gap: 0.25rem; }
    .choices > button, .finishing button { padding-inline: 0.35rem; font-size: 14px; }
    .choices > label { margin-left: 0; font-size: 14px; }
  }

  @media (width <= 350px) { .finishing svg { display: none; } }
}

/* ## Sideways */

@media (orientation: landscape) and (width >= 501px) and ((height <= 450px) or (width <= 639px)) {
  /* The tools get at least 272px, which is what the smallest phone's 568px leaves beside the picture. */
  main { grid-template-columns: minmax(0, 1fr) clamp(568px - var(--least-picture), 42%, 24rem); background: #111a2e; }
  footer { display: contents; }

  .tools { display: grid; grid-area: 1 / 2 / 3; grid-template: auto minmax(0, 1fr) auto / minmax(0, 1fr); gap: 0.25rem; padding: 0 0.35rem 0.35rem; }
  .tools [role=tablist] { gap: 0; }
  .tools [role=tab], .tools .finishing button { flex: auto; }
  .tools button { padding-inline: 0.25rem; font-size: 14px; }
  .finishing { gap: 0.25rem; }
  .finishing svg { display: none; }

  /* The steps scroll together with the buttons above them. */
  .choices { overflow-y: auto; }
  .choices > button { padding-inline: 0.5rem; }
  .choices select { margin-left: 0; }
  .plan { height: auto; overflow-y: visible; }

  .notes { padding: 0.25rem 0 0.25rem 0.5rem; font-size: 0.75rem; line-height: 1.25; }
  .notes [role=status] { height: 3lh; }
  .notes .ledger { min-height: 2lh; white-space: normal; }
}
