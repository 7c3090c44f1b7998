@import "stet/look";

@palette { color: #35b5b0; gray: cool }

:root { --gold: #ffd670; --bedrock: #15141c; --font-heading: Georgia, "Iowan Old Style", serif; }
html, body { margin: 0; background: var(--bedrock); }
main { position: relative; display: grid; grid-template: minmax(0, 1fr) auto / minmax(0, 1fr); height: 100dvh; color: #f4f1ea; }

/* The picture, and what's pinned to it. */
.picture { position: relative; margin: 0; padding: 0; overflow: hidden; user-select: none; container-type: size; }
.picture canvas { position: absolute; inset: 0; width: 100%; height: 100%; touch-action: none; }
.picture canvas[data-tool="sun"] { cursor: ns-resize; }
.picture canvas[data-tool="wind"] { cursor: ew-resize; }
.picture canvas[data-tool="spade"] { cursor: move; }
.picture .alert { position: absolute; inset: 1rem 1rem auto; }

.label, .hint {
  position: absolute; translate: -50% -50%; padding: 0.1rem 0.6rem; border-radius: 1rem;
  font-size: 0.78rem; font-variant-numeric: tabular-nums; white-space: nowrap;
  background: #08182e80; pointer-events: none; transition: left 0.6s, top 0.6s, translate 0.6s;
}

/* A label slides back by the same share of its width, so that it can't leave the picture. */
.label { left: var(--across); translate: calc(-1 * var(--across)) -50%; }
.label.trout { color: var(--gold); }
.label.probe {
  display: grid; translate: calc(-1 * var(--across)) calc(-100% - 1rem); padding: 0.4rem 0.7rem; border-radius: 0.5rem;
  background: #08182ee0; transition: none;
}

.marker {
  position: absolute; translate: -50% -50%; width: 0.6rem; height: 0.6rem; border-radius: 50%;
  background: #fff; box-shadow: 0 0 0 2px #08182e; pointer-events: none;
}

.hint { display: flex; align-items: center; gap: 0.35rem; margin: 0; color: #1b2433; background: #fffbf0e6; }
.hint.wind { left: 30%; top: 23%; }
.hint.spade { left: 1rem; top: 50%; translate: max(0px, 13vw - 50%) -50%; }

/* This is pinned to the sun's center. The sun's radius is about 3% of the picture's shorter side. */
.hint.sun { translate: calc(-100% - 3cqmin - 0.6rem) -50%; transition: none; }

.legend { position: absolute; left: 50%; bottom: 0.3rem; translate: -50%; display: flex; align-items: center; font-size: 0.75rem; white-space: nowrap; pointer-events: none; }
.legend i { width: 0.4rem; height: 0.5rem; }
.legend span { margin: 0 0.4rem; }

/* In a wide window, the readings lie over the earth in the picture's lower corners. */
.readings {
  grid-area: 1 / 1; align-self: end; z-index: 1; display: flex; justify-content: space-between; align-items: end;
  gap: 1rem; padding: 1rem 1.5rem; pointer-events: none; text-shadow: 0 1px 3px #000a;
}
.picture { grid-area: 1 / 1; }

.caption { width: min(22rem, 29vw); font-size: 0.85rem; line-height: 1.4; }
.caption :is(h2, p) { margin: 0; color: inherit; }
.caption .season { font: 600 0.7rem/1.6 var(--font-sans); letter-spacing: 0.09em; text-transform: uppercase; }
.caption h2 { margin: 0.1rem 0 0.25rem; font: 400 1.55rem/1.15 var(--font-heading); }
.caption .explanation { min-height: 2.8em; }
.caption .trout { margin-top: 0.25rem; color: var(--gold); }
.caption .census { color: var(--gold); }

.nutrients { width: 13rem; font-size: 0.8rem; font-variant-numeric: tabular-nums; }
.nutrients .water { --swatch: #5aa9f0; }
.nutrients .algae { --swatch: #8fd03c; }
.nutrients .mud { --swatch: #c39a68; }
.nutrients .land { --swatch: #d9a6c8; }
.nutrients .shares { display: flex; height: 0.45rem; margin-bottom: 0.4rem; border-radius: 1rem; overflow: hidden; }
.nutrients .shares i { background: var(--swatch); }
.nutrients dl { display: block; margin: 0; }
.nutrients dl div { display: flex; justify-content: space-between; }
.nutrients :is(dt, dd) { margin: 0; font: inherit; color: inherit; }
.nutrients dt { color: var(--swatch); }
.nutrients .total { margin-top: 0.2rem; padding-top: 0.2rem; border-top: 1px solid #fff4; font-weight: 600; }

.bar {
  display: grid; grid-template: "title chart controls" "lenses chart chores" / auto minmax(0, 1fr) minmax(23rem, min-content);
  align-items: center; gap: 0.25rem 1.25rem; margin: 0; padding: 0.5rem 1.5rem 0.25rem;
}
.bar h1 { grid-area: title; margin: 0; font: italic 400 1.15rem var(--font-heading); }
.bar [role="tablist"] { grid-area: lenses; align-self: start; margin: 0; }
.chart { grid-area: chart; margin: 0; font-size: 0.7rem; line-height: 1rem; }
.chart canvas { display: block; width: 100%; height: 3rem; border-radius: 0.3rem 0.3rem 0 0; }
.chart figcaption { margin: 0; font: inherit; color: #fffc; }
.seasons { display: flex; height: 1rem; text-align: center; color: var(--bedrock); }
.seasons div { flex-basis: 0; container-type: inline-size; }
.seasons [data-season="winter"] { background: #e4f0ff; }
.seasons [data-season="spring"] { background: #9fd67a; }
.seasons [data-season="summer"] { background: var(--gold); }
.seasons [data-season="fall"] { background: #ec9558; }

/* A name is left out until its season has room for it. */
@container (width < 2.7rem) { .seasons [data-season="summer"] span { display: none; } }
@container (width < 2.1rem) { .seasons :is([data-season="winter"], [data-season="spring"]) span { display: none; } }
@container (width < 1.2rem) { .seasons [data-season="fall"] span { display: none; } }

.controls { grid-area: controls; display: flex; align-items: center; gap: 0.2rem; }
.controls .sun { flex: 1; display: flex; align-items: center; gap: 0.4rem; margin-right: 0.3rem; color: var(--gold); }
.controls .sun input { width: 6rem; min-width: 90px; accent-color: var(--gold); }
.controls [aria-pressed="true"] { color: var(--bedrock); background: var(--gold); }

/* Each button has room kept under it for why it's disabled, so that nothing moves when it is. */
.chores { grid-area: chores; display: grid; grid-template-columns: 1fr 1fr 1.35fr 1fr; gap: 0.3rem; }
.chores button { width: 100%; padding-inline: 0.2rem; gap: 0.25rem; white-space: nowrap; }
.chores small { display: block; min-height: 2lh; margin-top: 0.1rem; font-size: 0.7rem; line-height: 0.8rem; text-align: center; color: #fffc; }

/* In a narrow or short window, the readings go below the picture. A drag in the picture never scrolls, so it
   always leaves a strip of the window to swipe on. */
@media (width < 56rem) or (height < 33.5rem) {
  main { grid-template-rows: minmax(min(22rem, 100svh - 48px), 1fr) auto auto; height: auto; min-height: 100dvh; }
  .readings { grid-area: auto; flex-wrap: wrap; padding: 0.75rem 1rem; }

  /* A browser gives a touch to the nearest thing that responds to one. Without :active here, a swipe that began just
     under the picture would go to the picture, and carve. */
  .readings, .readings:active { pointer-events: auto; }
  .hint.wind { top: 31%; }
  .hint.spade { top: min(80%, 87% - 1.5rem); left: 0.4rem; translate: 0 -50%; }
  .bar { grid-template: "title" "lenses" "controls" "chores" "chart" / minmax(0, 1fr); padding: 0 1rem 0.75rem; }
  .controls .sun input { flex: 1; width: 0; }
  .caption, .nutrients { flex: 1 1 18rem; }
}

/* On a narrow phone, the slider has a line to itself. A touch screen's buttons are wider. */
@media (width < 24rem) or ((width < 28rem) and (pointer: coarse)) {
  .controls { flex-wrap: wrap; justify-content: space-between; }
  .controls .sun { flex-basis: 100%; }
}

@media (width < 22rem) { .chores { grid-template-columns: 1fr 1fr; } }
