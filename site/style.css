@import "stet/look";

@palette { color: #f0b030; gray: warm }

:root { --font-heading: "Iowan Old Style", "Palatino Linotype", Palatino, Georgia, serif; }

html, body { margin: 0; height: 100%; overflow: hidden; }

main {
  position: fixed;
  inset: 0;
  display: grid;
  grid-template: minmax(0, 1fr) auto / minmax(0, 1fr);
  color: #fff3d9;
  background: #17100b;
}

canvas { width: 100%; height: 100%; touch-action: none; cursor: crosshair; }
h1, p, dl, dd, ul { margin: 0; color: inherit; }

header {
  position: absolute;
  inset: 0 0 auto;
  display: flex;
  flex-wrap: wrap;
  justify-content: space-between;
  gap: 0.25rem 2rem;
  padding: 0.6rem 1.25rem;
  text-shadow: 0 1px 2px #0b1a38, 0 0 8px #0b1a38, 0 0 20px #0b1a38;
  pointer-events: none;
}

h1, dd { font: 600 1.4rem/1.25 var(--font-heading); font-variant-numeric: lining-nums tabular-nums; }
dl { display: flex; gap: 1.25rem; }
dl div { display: flex; flex-direction: column-reverse; justify-content: flex-end; align-items: center; }
dt, .clock { margin: 0; font-size: 0.85rem; color: inherit; }

footer {
  display: flex;
  flex-wrap: wrap;
  align-items: center;
  justify-content: space-between;
  gap: 0.5rem 0.75rem;
  padding: 0.55rem 1.25rem;
  border-top: 1px solid #3d2a17;
}

/* The caption's height is fixed, so that the picture doesn't jump when its words change. */
.notes { flex: 1 1 0; min-width: 0; }
.caption { height: 1lh; overflow: hidden; }

.fill-in[aria-pressed="true"] { color: #17100b; background: #fff3d9; }

.legend { display: flex; flex-wrap: wrap; gap: 0 0.9rem; padding: 0; font-size: 0.78rem; color: #c9b08a; }
.legend li { display: flex; align-items: center; gap: 0.3rem; margin: 0; }
.legend li::before { content: ""; box-sizing: border-box; width: 0.75rem; height: 0.75rem; border-radius: 1rem; }
.legend [class^="kind-"]::before { width: 1.6rem; background: linear-gradient(90deg, #fff6dc, #ffd95e 30%, var(--rind) 75%); }
.legend .mark-ripe::before { height: 0.55rem; border: 1px solid #f9f0ce; border-radius: 2px; background: #4b8650; }
.legend .mark-buried::before { border: 2px solid #7cb3ff; }
.legend .mark-waiting::before { width: 1.6rem; border: 2px dashed #c9a0ff; }
.legend .mark-closed::before { width: 1.6rem; border: 2px solid #ff3d6e; background: repeating-linear-gradient(135deg, #ff3d6e88 0 2px, #0000 2px 5px); }
.legend .keys::before { content: none; }
.kind-reblochon { --rind: #faa05c; }
.kind-gouda { --rind: #fabc12; }
.kind-raclette { --rind: #ee8614; }
.kind-mimolette { --rind: #e04e18; }
.kind-comte { --rind: #bc6412; }

/* Notices go in the sky, between the title and the counts, or under them if there's no room. */
.toasts { --toasts-inset: 0.6rem 18rem auto auto; }
.no-gpu { position: absolute; top: 40%; justify-self: center; }

@media (hover: none) {
  .legend .keys { display: none; }
}

@media (max-width: 85rem) {
  .notes { flex-basis: 100%; }
  footer .segmented { margin-inline-end: auto; }
}

@media (max-width: 60rem) {
  .toasts { --toasts-inset: 3.75rem 18rem auto auto; }
}

@media (max-width: 44rem) {
  footer { padding-inline: 0.6rem; }
  .caption { height: 2lh; }

  /* The counts may have wrapped under the title. */
  .toasts { --toasts-inset: 7rem 0.6rem auto auto; }
}

/* The seven buttons need two rows. */
@media (max-width: 40rem) {
  footer .segmented { flex-basis: 100%; }
  footer button { flex-grow: 1; }
}

/* Three don't fit in the second, so Fill in goes up beside the pace. */
@media (max-width: 27rem) {
  footer { column-gap: 0.4rem; }
  footer .segmented { flex-basis: 65%; }
}

@media (max-width: 22rem) {
  .caption { height: 3lh; }
}
