@import "stet/look";
@palette { color: #e9ae3c; gray: warm }

:root {
  --font-size: 14px;
  --font-heading: "Iowan Old Style", Palatino, Georgia, serif;
  --spacing: 3.5px;
  --panel: #1c1713;
}

body { margin: 0; background: #15110e; }
main { display: grid; grid-template-columns: minmax(0, 1fr) 25rem; height: 100dvh; }

/* The picture */
.picture { position: relative; overflow: hidden; container-type: size; }
canvas { position: absolute; inset: 0; width: 100%; height: 100%; touch-action: none; }
.hint { position: absolute; inset: auto 0 0; margin: 0; padding: 0.2rem; text-align: center; color: #f4dcae; text-shadow: 0 1px 3px #000; pointer-events: none; }
.remark { position: absolute; box-sizing: border-box; margin: 0; padding: 0.55em 0.7em; border-radius: 0.8em; font: italic max(12px, min(1.5cqw, 1.8cqh))/1.25 var(--font-heading); text-align: center; color: #2b1c0e; background: #f4e6c6; box-shadow: 0 2px 8px #0007; pointer-events: none; }
.remark::after { content: ""; position: absolute; top: 99%; left: 38%; border: 0.55em solid transparent; border-top-color: #f4e6c6; }
.picture .alert { position: absolute; inset: 40% 1rem auto; width: fit-content; margin: auto; }

/* The panel */
aside { overflow-y: auto; padding: 1.1rem 1.25rem; background: var(--panel); border-left: 1px solid #3a2c1f; }
aside h1 { margin: 0; font-size: 1.8rem; color: #f4dcae; }
aside hgroup p { margin: 0.1rem 0 0; color: var(--muted-foreground); }
aside section { display: grid; gap: 0.55rem; margin-top: 0.8rem; padding-top: 0.8rem; border-top: 1px solid #32281e; }
aside p { margin: 0; }
.pair { display: grid; grid-template-columns: 1fr auto auto; gap: 0.4rem; }
.tying { display: flex; flex-wrap: wrap; gap: 0.4rem; }
.segmented { display: flex; flex: 1 0 12rem; }
.segmented button { flex: auto; padding-inline: 0.3rem; }
.slider { display: grid; grid-template-columns: 5.2rem minmax(0, 1fr) 6.6rem; align-items: center; gap: 0.5rem; }
.slider > * { grid-column: auto; }
.slider span { text-align: right; font-weight: normal; white-space: nowrap; }
.crops, .switches { display: flex; flex-wrap: wrap; align-items: center; justify-content: space-between; }
.crops button { width: auto; padding: 0.35rem 0.1rem; font-size: 1.4rem; line-height: 0; }
.crops button:not([aria-disabled="true"]):hover .swatch { scale: 1.2; }
/* It keeps its room while it's empty, so the buttons don't shift between quick clicks. */
.waiting { width: 3.6rem; font-size: 0.75rem; text-align: right; white-space: nowrap; }

/* A swatch has the shape of a kernel. */
.swatch { display: inline-block; width: 0.9em; height: 0.9em; border-radius: 75% 15%; box-shadow: inset -1px -2px 3px #0005; }

/* Trials. The news has room for two lines, so the book doesn't shift under the pointer. */
.trying { display: grid; grid-template-columns: auto minmax(0, 1fr); align-items: center; gap: 0.7rem; min-height: 2.3rem; line-height: 1.25; }
.book-full { font-size: 0.8rem; color: var(--primary-text); }

/* The book. An entry takes two lines, with its figures under its name, so that it fits a phone. */
.book { min-width: 0; padding-bottom: 0; border: 0; }
.book table, .book thead, .book tbody { display: block; width: 100%; min-width: 0; }
.book tr { display: grid; grid-template: "outline name name name actions" "outline held old stagnant actions" / 2.5rem 2.6rem minmax(0, 1fr) 3.4rem 72px; align-items: center; gap: 0 0.3rem; padding: 0.25rem; border-bottom: 1px solid #32281e; font-size: 0.8rem; }
.book tr > * { width: auto; min-width: 0; padding: 0; border: 0; background: none; box-shadow: none; }
.book tr > :nth-child(1) { grid-area: outline; }
.book tr > :nth-child(2) { grid-area: name; color: #f4dcae; white-space: normal; }
.book tr > :nth-child(3) { grid-area: held; }
.book tr > :nth-child(4) { grid-area: old; white-space: normal; }
.book tr > :nth-child(5) { grid-area: stagnant; }
.book tr > :nth-child(6) { grid-area: actions; display: grid; gap: 0.15rem; }
.book thead tr { grid-template-rows: 0 auto; }
.book th:nth-child(2) { height: 0; overflow: hidden; }
.book td button { padding-inline: 0.2rem; }
.book tr[aria-current="true"] { background: #e9ae3c2b; box-shadow: inset 3px 0 var(--primary-text); }
.outline { display: block; height: 3rem; margin: auto; }

/* The ledger */
.figures { display: flex; flex-wrap: wrap; justify-content: space-between; gap: 0.2rem 0.3rem; margin: 0; }
.figures div { display: block; }
.figures dt { font-size: 0.8rem; white-space: nowrap; color: var(--muted-foreground); }
.figures dd { margin: 0; font: 1.2rem var(--font-heading); font-variant-numeric: tabular-nums; }
.figures > * { flex: 1; }
.figures .stagnant { flex: none; }
.figures .old-share { flex: 0 0 4.9rem; }
.figures .stagnant, .figures .old-share { text-align: right; color: var(--primary-text); }
.blend { display: flex; gap: 1px; height: 0.8rem; overflow: hidden; border-radius: 3px; background: #0006; }
.blend .swatch { flex-basis: 2px; width: auto; height: auto; border-radius: 0; box-shadow: none; }
aside th, aside td { height: auto; padding: 0.2rem 0.4rem; white-space: nowrap; }
aside th:first-child { text-align: left; }
aside table { --background: var(--panel); }
.delivery { display: flex; align-items: center; justify-content: space-between; gap: 0.2rem; }
.delivery .old { flex: none; min-height: 0; padding: 0 0.2rem; font-size: 0.7rem; }
.follow { display: flex; min-width: 0; align-items: center; gap: 0.45rem; white-space: nowrap; }
.follow .swatch { flex: none; }
.follow span { overflow: hidden; text-overflow: ellipsis; }
.follow[aria-pressed="true"] { color: var(--primary-text); font-weight: bold; }

/* A small picture has no room for a bubble, so the miller's words go along the bottom. */
@container (max-width: 620px) or (max-height: 480px) {
  .remark { inset: auto 0.5rem 0.3rem !important; width: auto !important; padding: 0.3em; }
  .remark::after { display: none; }
  .hint { inset: 0 0 auto; font-size: 12px; line-height: 1.25; }
}

@media (max-width: 860px) and (orientation: portrait) {
  main { grid-template: min(82.7vw + 4.5rem, 60dvh) minmax(0, 1fr) / minmax(0, 1fr); }
  aside { border-left: 0; }
}

@media (max-width: 350px) {
  .book tr { column-gap: 0.15rem; padding-inline: 0; }
}
