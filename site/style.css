@import "stet/look";
@palette { color: #ffb066; gray: cool }

:root {
  color-scheme: dark;
  --font-size: 0.94rem;
  --glass: rgb(11 18 38 / 0.8);
  --ink: #f4f6ff;
  --faint: #b4bfdc;
  --warm: #ffb066;
  --good: #7df5c4;

  /* The words shrink and grow with the window, as the pictures do. */
  font-size: clamp(0.7rem, min(2vh, 1.25vw), 1.6rem);
}

body { margin: 0; color: var(--ink); background: #0d1426; }

/* ## The frame */

.scene {
  position: relative;
  display: grid;
  grid-template-columns: minmax(0, 46rem) auto;
  justify-content: center;
  gap: 1.25rem;
  min-height: 100dvh;
  padding: 1rem 1.25rem;
}

.landscape { position: absolute; inset: 0; width: 100%; height: 100%; }
.story { position: relative; display: flex; flex-direction: column; gap: 0.6rem; }
.perch { flex: 1; min-height: 9rem; }

header { display: flex; flex-wrap: wrap; align-items: center; gap: 0.35rem; }
header button { gap: 0.35rem; padding-inline: 0.7rem; border-radius: 2rem; }

h1 {
  flex: 1;
  margin: 0;
  font: 600 2.1rem/1.1 Georgia, "Times New Roman", serif;
  text-shadow: 0 2px 12px rgb(5 12 40 / 0.5);
}

/* ## Buttons */

button { border: 0; color: var(--ink); background: var(--glass); }
button:hover { background: rgb(44 58 100 / 0.9); }
button[aria-pressed="true"] { color: #141a30; background: var(--ink); }

.places { display: flex; flex-wrap: wrap; gap: 0.6rem 0.35rem; }
.places button { position: relative; flex: auto; gap: 0.35rem; padding-inline: 0.55rem; border-radius: 2rem; }

.passed {
  position: absolute;
  top: -0.55rem;
  right: 0;
  display: grid;
  padding: 0.15rem;
  border-radius: 50%;
  color: #06301f;
  background: var(--good);
  animation: pop 0.5s ease-out;
}

.passed svg { width: 0.85rem; height: 0.85rem; stroke-width: 4; }

@keyframes pop {
  from { scale: 0; }
  60% { scale: 1.7; }
}

/* The advice keeps one height, or the duck below it would jump whenever the words changed. */
.advice { min-height: calc(3lh + 1.2rem); margin: 0; padding: 0.6rem 1rem; align-content: center; border-radius: 1rem; line-height: 1.35; background: var(--glass); }
.advice strong { color: var(--warm); }

/* ## The close-up, which has the same shape as the camera in picture/lens.stet */

/* What lies over it needs 300 pixels, so a low window scrolls rather than shrink it further. */
.bench { position: relative; align-self: center; width: max(min(100dvh - 2rem, 61vw) * 32 / 38, 300px); container-type: inline-size; }
.lens { position: relative; aspect-ratio: 32 / 38; }

.lens canvas {
  position: absolute;
  inset: 0;
  width: 100%;
  height: 100%;
  border-radius: 1.4rem;
  box-shadow: 0 0 0 3px rgb(255 255 255 / 0.9), 0 0.8rem 2.5rem rgb(5 12 40 / 0.5);
  cursor: crosshair;
  touch-action: none;
  scroll-margin: 1rem;
}

.lens .alert { position: absolute; inset: 40% 10% auto; }

/* Everything that lies over the close-up is sized to match it, but has 10 pixels if there's room. */
.lens > div, .key { position: absolute; font-size: max(2.1cqw, min(10px, 100cqw / 30)); }
.lens button { min-height: 0; font-size: inherit; }

.tools { top: min(30%, 100% - 27.5em); left: 2.2%; display: grid; gap: 0.35em; width: max(11%, 4.2em); }
.tools button { flex-direction: column; gap: 0.1em; height: auto; padding: 0.5em 0; border-radius: 0.8em; }
.tools button:disabled { opacity: 0.55; }
.tools svg { width: 1.35em; height: 1.35em; }

.designs { top: 2%; right: 2.2%; display: grid; grid-template-columns: 1fr 1fr; gap: 0.35em; width: max(39%, 14.8em); }
.designs span { align-self: center; font-weight: 600; text-align: center; color: #141a30; }
.designs button { height: auto; padding: 0.45em 0; border-radius: 2em; }

.record { top: max(20%, 2% + 8em); right: 2.2%; display: grid; width: max(30%, 11em); }
.record button { gap: 0.4em; height: auto; padding: 0.6em 0; border-radius: 2em; font-weight: 600; color: #141a30; background: var(--warm); }
.record button:hover { background: #ffc894; }
.record svg { width: 1.2em; height: 1.2em; }

.paused { top: 2%; left: 2.2%; display: flex; pointer-events: none; }
.paused span { padding: 0.3em 0.8em; border-radius: 1em; font-size: 1.15em; font-weight: 600; color: #141a30; background: var(--ink); }

/* ## Thermometers */

.label, .legend, .key { pointer-events: none; font-variant-numeric: tabular-nums; white-space: nowrap; }
.label { display: flex; align-items: center; translate: -50% -50%; font-weight: 600; }
.label span, .label.body { padding: 0.2em 0.6em; border-radius: 1em; background: var(--glass); }
.label .bad { color: #141a30; background: #cfe9ff; }

.gauge { translate: 0 -50%; gap: 0.25em; }
.gauge::before { content: ""; width: 2.4em; border-top: 2px dotted rgb(255 255 255 / 0.8); }
.gauge span { min-width: 4.1em; text-align: center; }
.down { color: #ffb4a6; }
.up { color: #a9d3ff; }

.legend { bottom: 2%; left: 2.2%; width: max(27%, 10.8em); padding: 0.5em 0.7em 0.3em; border-radius: 0.8em; background: var(--glass); }
.legend p { margin: 0 0 0.3em; }

.key { top: 32%; right: 2.2%; padding: 0.5em 0.7em; border-radius: 0.8em; background: var(--glass); }
.key p { margin: 0; font-size: 0.92em; }

@container (max-width: 470px) {
  .gauge::before { width: 0.4em; }
  .gauge span { min-width: 3.4em; padding-inline: 0.3em; }
}

/* The key has no room beside the thermometers, and goes below the close-up. */
@container (max-width: 400px) {
  .key { position: static; display: flex; flex-wrap: wrap; justify-content: center; gap: 0 1.2em; margin-top: 0.8em; }
  .key p { font-size: 1em; }
  .paused span { padding-inline: 0.6em; font-size: 1em; }
  .record { top: max(20%, 2% + 7.8em); }
  .record button { padding-block: 0.45em; }
}

/* These are the colors of the sparks in picture/sparks.stet. */
.fresh { color: #fff6e0; }
.saved { color: #ffd21f; }
.lost { color: #ff8a52; }

/* These are the stops of `warmth` in picture/paint.stet, from -10 to 50 degrees. */
.scale {
  height: 0.7em;
  border-radius: 1em;
  background: linear-gradient(
    to right in srgb-linear,
    #1c3fa8 3.3%, #2a9df0 20%, #7560e8 40%, #c23fb4 58.3%, #f23a52 73.3%, #ff7326 85%, #ffd84a 95%
  );
}

.ticks { display: grid; grid-template-columns: repeat(3, 1fr); color: var(--faint); text-align: center; }

/* ## The heat budget */

.ledger {
  display: grid;
  grid-template-columns: 1fr 1fr;
  gap: 0.4rem 1.1rem;
  padding: 0.7rem 1rem 0.6rem;
  border-radius: 1rem;
  background: var(--glass);
  font-variant-numeric: tabular-nums;
}

.ledger h2 { display: flex; justify-content: space-between; margin: 0 0 0.3rem; font-size: 1em; font-weight: 400; }
.bar { display: flex; height: 0.6rem; overflow: hidden; border-radius: 1rem; background: rgb(255 255 255 / 0.12); }
.bar div { background: var(--part); }
.ledger ul { display: flex; flex-wrap: wrap; gap: 0 0.7em; margin: 0.25rem 0 0; padding: 0; font-size: 0.82em; list-style: none; }
.ledger li { color: var(--part); }
.ledger li.idle { color: #8a94b3; }

.resting { --part: #ffb066; }
.shivering { --part: #8fd0ff; }
.flapping { --part: #ffe066; }
.leg { --part: #ff7d6b; }
.feathers { --part: #cdc6e8; }
.panting { --part: #ff9be0; }

.books {
  grid-column: 1 / -1;
  margin: 0;
  padding-top: 0.4rem;
  border-top: 1px solid rgb(255 255 255 / 0.14);
  color: var(--faint);
  text-align: center;
}

.books b { color: var(--ink); }

/* ## The notebook, which is for reading, and so doesn't shrink as far as the scene does */

.notebook { --card: #18223f; display: grid; grid-template-columns: minmax(0, 1fr); gap: 1em; max-width: 92em; margin: 0 auto; padding: 1.5em 1.25rem 3em; font-size: max(0.94rem, 14px); }
.notebook h2 { flex: 1; margin: 0; font: 600 1.7em/1.1 Georgia, "Times New Roman", serif; }
.notebook h3 { margin: 0; font-size: 1.15em; overflow-wrap: anywhere; }
.notebook p { margin: 0; }
.hint { color: var(--faint); }

.spread { display: grid; grid-template-columns: minmax(0, 1fr) 30em; align-items: start; gap: 1em; outline: 0; }
.cards { display: grid; grid-template-columns: repeat(auto-fill, minmax(min(100%, 25em), 1fr)); gap: 1em; }

/* A card has room for its results before they come, so nothing moves when they do. */
.entry { display: grid; grid-template-columns: auto minmax(0, 1fr); align-content: start; gap: 0.5em 1em; min-height: 22.5em; padding: 0.9em; border-radius: 1em; background: var(--card); scroll-margin: 1em; }
.entry[aria-current="true"] { box-shadow: 0 0 0 2px var(--warm); }
.title { display: flex; flex-wrap: wrap; align-items: center; gap: 0.3em 0.6em; }
.actions, .compare { display: flex; flex-wrap: wrap; align-items: center; align-content: start; gap: 0.35em; }
.notebook button { padding-inline: 0.8em; border-radius: 2em; font-size: inherit; background: #2c3a64; }
.notebook button:hover { background: #3c4d82; }
.compare { justify-content: space-between; }
.compare label { display: flex; align-items: center; gap: 0.5em; min-height: 2.2em; font-size: inherit; }
.best { padding: 0.1em 0.7em; border-radius: 1em; font-weight: 600; color: #06301f; background: var(--good); }
.testing { color: var(--faint); }

.figures { --row-background: var(--card); grid-column: 1 / -1; font-size: 0.92em; }
.figures :is(th, td) { height: auto; padding: 0.3em 0.35em; font-size: inherit; white-space: normal; }
.figures th { color: var(--faint); background: none; }
.entry th:nth-child(n + 3) { width: 4.4em; }
.entry td:first-child { white-space: nowrap; }
.well { color: var(--good); }

.thumbnail { grid-row: span 3; width: 6em; fill: none; stroke-linecap: round; }
.thumbnail .flesh { stroke: #3a4677; stroke-width: 1.8; }
.thumbnail .vessel { stroke: var(--ink); stroke-width: 0.45; }
.thumbnail .bypass { stroke: var(--good); stroke-width: 0.45; stroke-dasharray: 0.2 0.8; }
.thumbnail .artery { stroke: #f23a52; stroke-width: 1.3; }
.thumbnail .vein { stroke: #2a9df0; stroke-width: 1.3; }

/* ## The graph, which stays beside the cards if there's room */

.comparison { position: sticky; top: 1em; display: grid; grid-template-columns: minmax(0, 1fr); grid-auto-rows: max-content; gap: 0.7em; max-height: calc(100dvh - 2em); overflow: auto; padding: 0.9em; border-radius: 1em; background: var(--card); }
.comparison h3 { flex: 1; }
.comparison select { width: auto; font-size: inherit; color: var(--ink); background-color: #2c3a64; }
.comparison .figures td { padding-block: 0.05em; }
.comparison th { overflow-wrap: anywhere; }
.comparison th:first-child { white-space: nowrap; }
.notebook .to-graph { display: none; }

.graph { width: 100%; max-width: 36em; font-size: 12px; fill: var(--faint); text-anchor: middle; }
.graph line { stroke: rgb(255 255 255 / 0.14); }
.graph .degrees { text-anchor: end; }
.graph .axis { font-size: 13px; fill: var(--ink); }

.line { stroke: currentColor; }
.line .course { fill: none; stroke-width: 2; }
.line .arrowheads { fill: currentColor; stroke-width: 1.2; }
.line.second.down { color: #ffe066; }
.line.second.up { color: var(--good); }
.line.second .course { stroke-dasharray: 4 3; }
.line.second .arrowheads { fill: var(--card); }

.line-key { display: grid; grid-template-columns: 1fr 1fr; gap: 0.2em 0.8em; margin: 0; padding: 0; font-size: 0.92em; list-style: none; }
.line-key li { display: flex; align-items: center; gap: 0.4em; overflow-wrap: anywhere; }
.line-key svg { flex: none; width: 2.8em; }

@media (max-width: 860px) {
  .spread { grid-template-columns: minmax(0, 1fr); }
  .comparison { position: static; max-height: none; }
  .notebook .to-graph { display: inline-flex; }
}

/* ## Dialogs */

dialog { max-width: min(28em, 92vw); font-size: max(0.94rem, 16px); overflow-wrap: anywhere; color: var(--ink); background: #18223f; }
dialog button.primary { color: #141a30; background: var(--warm); }
dialog button.danger { background: #b3263a; }

/* ## A tall window has one column, with the close-up as wide as it can be */

@media (max-aspect-ratio: 1) {
  :root { font-size: clamp(0.8rem, 2.2vw, 1.2rem); }
  .scene { display: flex; flex-direction: column; justify-content: start; gap: 0.6rem; padding: 0.7rem; }
  h1 { font-size: 1.3rem; }

  .places button { padding-inline: 0.4rem; font-size: 0.9em; }
  .places button > svg { display: none; }

  /* The close-up is below this, and mustn't move under a finger when the words change. */
  .advice { height: calc(4lh + 0.6rem); padding-block: 0.3rem; overflow: auto; }

  .story { display: contents; }
  .story > * { position: relative; }
  .perch { flex: none; height: 17vh; }
  .bench { width: min(100%, 62vh); }
  .ledger { order: 1; }
  .notebook { padding-inline: 0.7rem; }
}
