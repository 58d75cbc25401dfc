@import "stet/look";

@palette { color: #ffd166 }

:root {
  --deep: #071d33;
  --panel: #0f3454;
  --line: #27506f;
  --foam: #eaf9ff;
  --mist: #a6c8dc;
  --gold: #ffd166;
  --kelp: #7fe0b0;
  --radius: 10px;
  --font-heading: "Iowan Old Style", "Palatino Linotype", Palatino, Georgia, serif;
}

html, body { background: var(--deep); }

/* The sea is as large as the window allows, and the rest stands in a column beside it. */
main {
  --side: clamp(280px, 42vw, 320px);
  display: grid;
  grid-template-columns: minmax(0, calc((100dvh - 32px) * 900 / 760)) var(--side);
  grid-template-rows: repeat(5, auto) 1fr;
  gap: clamp(10px, 2.4dvh, 24px) 22px;
  place-content: center;
  min-height: 100dvh;
  padding: 16px;
  background: radial-gradient(120% 90% at 40% 0, #0d3a5c, var(--deep));
  color: var(--foam);
}

h1, h2, h3, p { margin: 0; }
h2 { font-family: var(--font-heading); }

h1 {
  color: var(--gold);
  font: 600 0.8rem var(--font-sans);
  letter-spacing: 0.16em;
  text-transform: uppercase;
}

h2 { font-size: 1.75rem; line-height: 1.2; }
h3, .size label, .count dt { color: var(--mist); font: 600 0.82rem var(--font-sans); }
.tip { margin-top: 4px; color: var(--mist); font-size: 0.92rem; line-height: 1.4; }

main > header { display: flex; flex-wrap: wrap; align-items: center; gap: 0 6px; }
main > header hgroup { flex: 1; }
main > header .tip { width: 100%; }

/* The stage is as wide as the sea. A card shares its one cell, and can make it taller. */
.stage { position: relative; display: grid; grid-area: 1 / 1 / -1; align-self: start; container-type: inline-size; }
.stage > canvas, .outcome { grid-area: 1 / 1; }

canvas {
  display: block;
  width: 100%;
  aspect-ratio: 900 / 760;
  border-radius: 16px;
  box-shadow: 0 14px 50px rgb(0 0 0 / 0.4);
  cursor: crosshair;
  touch-action: none;
}

canvas:focus-visible { outline: 2px solid var(--line); outline-offset: 2px; }

.controls, .boat {
  display: grid;
  gap: 10px;
  padding: 14px;
  border-radius: 14px;
  background: var(--panel);
}

button { align-items: center; border-color: var(--line); background: #1b4a6c; color: var(--foam); }
button:hover:enabled { filter: brightness(1.15); }
button.primary { border: 0; background: var(--gold); color: #2b2003; font-weight: 700; }
.controls button { min-height: 44px; font-size: 1rem; }

.breaths, .size { display: flex; align-items: center; justify-content: space-between; gap: 12px; }
.breaths ol { display: flex; gap: 6px; margin: 0; padding: 0; list-style: none; }
.size label { white-space: nowrap; }
.size input { flex: 1; min-width: 0; accent-color: var(--gold); }

.breaths li {
  display: grid;
  place-items: center;
  width: 28px;
  height: 28px;
  margin: 0;
  border: 1.5px solid var(--foam);
  border-radius: 50%;
  background: radial-gradient(circle at 32% 30%, #fff 0 12%, #8fdcf0 16%, #2a8cb4);
  font-size: 0.8rem;
}

.breaths li.spent { border: 1.5px dashed var(--line); background: none; color: var(--mist); }

.holds { display: grid; grid-template-columns: 1fr 1fr; gap: 16px; }
.gauge p { color: var(--mist); font-size: 0.88rem; }
.gauge b { color: var(--foam); font-size: 1.35rem; }
.tank { position: relative; height: 10px; margin-top: 2px; border-radius: 5px; background: var(--deep); }
.tank .air { height: 100%; border-radius: 5px; background: #b4eef7; transition: width 0.2s; }
.tank .load { position: absolute; inset-block: -3px; width: 2px; background: var(--gold); }
.afloat .air { background: var(--kelp); }

/* The advice takes one line or two, and what's below it shouldn't jump with each puff. */
.boat [role="status"] { min-height: 2lh; font-size: 0.9rem; }

.count { display: grid; grid-template-columns: repeat(3, 1fr); margin: 0; text-align: center; }
.count div { display: block; }
.count dd { margin: 0; font-size: 1.25rem; font-variant-numeric: tabular-nums; font-weight: 600; }

/* The columns don't depend on the labels, so nothing moves when Hint's changes. */
.second-thoughts { display: grid; grid-template-columns: 3fr 4.4fr 3.4fr; gap: 6px; }
.second-thoughts button { gap: 4px; min-width: 0; min-height: 36px; padding-inline: 0; font-size: 0.88rem; white-space: nowrap; }

/* There's always room for the words, so that what's below them doesn't jump. */
.hint-words { display: grid; align-content: center; min-height: 4.4rem; line-height: 1.3; }
.hint-words [role="status"] { font-size: 0.9rem; }
.price { color: var(--mist); font-size: 0.78rem; }
.price.paid { color: var(--gold); }

.prompt {
  position: absolute;
  top: 10.5%;
  left: 50%;
  width: max-content;
  padding: 0.4em 1em;
  border-radius: 2em;
  background: rgb(7 29 51 / 0.8);
  font-size: clamp(0.7rem, 2.4vmin, 1rem);
  translate: -50% 0;
  pointer-events: none;
}

.for-touch { display: none; }
@media (pointer: coarse) { .for-touch { display: inline; } .for-mouse { display: none; } }

.help[open] { display: grid; gap: 12px; width: min(34rem, 94vw); background: var(--panel); color: var(--foam); }
.help p { color: var(--mist); }
.help ul { margin: 0; }
.help b { color: var(--gold); }

/* This has the focus, so the help would otherwise open scrolled to its end. */
.help .primary { position: sticky; bottom: 0; box-shadow: 0 12px 0 20px var(--panel); }

.progress { display: grid; gap: 10px; }
.goals { display: flex; justify-content: center; gap: 14px; margin: 0; padding: 0; list-style: none; }
.goals li { display: flex; align-items: center; gap: 5px; margin: 0; color: var(--mist); font-size: 0.84rem; }
.goals li.won { color: var(--foam); }
.pearl { width: var(--pearl, 14px); aspect-ratio: 1; border: 1px solid #5d86a3; border-radius: 50%; }
.pearl.won { border: 0; background: radial-gradient(circle at 35% 30%, #fff 15%, #ffdfe9 55%, #c9a6d6); }
.finale { color: var(--gold); }

.chart { display: grid; grid-template-columns: repeat(9, 1fr); gap: 4px; }
.chart button { flex-direction: column; gap: 2px; min-width: 0; min-height: 42px; padding: 0; }
.chart span { display: flex; gap: 2px; --pearl: 7px; }
.chart [aria-current="true"] { box-shadow: inset 0 0 0 2px var(--gold); color: var(--gold); }

/* The boat has the top 300 of the sea's units to herself, and the sea is 900 wide. */
.outcome {
  position: relative;
  display: grid;
  place-self: end center;
  gap: 10px;
  width: min(420px, 100cqi - 16px);
  margin-block: calc(100cqi * 300 / 900) 7.6cqi;
  padding: 20px;
  border-radius: 16px;
  background: var(--deep);
  box-shadow: 0 10px 40px rgb(0 0 0 / 0.4);
  text-align: center;
  animation: surface 0.4s;
}

.outcome footer { display: flex; flex-wrap: wrap; justify-content: center; gap: 8px; }

@container (max-width: 460px) {
  .outcome { gap: 5px; margin-bottom: 8px; padding: 10px 8px; outline: 1px solid var(--line); }
  .outcome h2 { font-size: 1.15rem; }
  .outcome .goals { flex-wrap: wrap; gap: 0 8px; }
  .outcome .goals li { font-size: 0.75rem; }
  .outcome button { padding-inline: 8px; }
}

@keyframes surface { from { opacity: 0; translate: 0 16px; } }
@media (prefers-reduced-motion: reduce) { .outcome { animation: none; } }

@media (max-width: 620px), (max-aspect-ratio: 1/1) {
  main {
    grid-template: none / minmax(0, 760px);
    align-content: start;
    gap: 10px;
    padding: 10px;
  }

  h2 { font-size: 1.4rem; }

  /* A finger on the sea aims, so some of the window has to be left to scroll by. */
  .stage { grid-area: auto; width: min(100%, 80dvh * 900 / 760); margin-inline: auto; }
}

@media (max-height: 420px) { h2 { font-size: 1.4rem; } }

/* Forced colors drop shadows, gradients and any fill but the system's own. */
@media (forced-colors: active) {
  button, button.primary { border: 1px solid; forced-color-adjust: auto; }
  .pearl.won, .breaths li:not(.spent), .tank .air { background: CanvasText; }
  .chart .pearl.won { background: ButtonText; }
  .chart [aria-current="true"] { border: 2px solid Highlight; font-weight: 700; text-decoration: underline; }
  .tank { outline: 1px solid; }
  .tank .load { inset-block: -5px; outline: 1px solid Canvas; background: CanvasText; }
  .afloat h3::after { content: " ✓"; }
}
