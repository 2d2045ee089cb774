@import "stet/look";
@palette { color: #ffb066; gray: cool }

:root {
  color-scheme: dark;
  --font-size: 15px;
  --glass: rgb(11 18 38 / 0.8);
  --ink: #f4f6ff;
  --faint: #b4bfdc;
  --warm: #ffb066;
  --good: #7df5c4;
}

body { margin: 0; color: var(--ink); background: #0d1426; }

/* ## The frame */

main {
  position: relative;
  display: grid;
  grid-template-columns: minmax(0, 46rem) auto;
  justify-content: center;
  gap: 1.25rem;
  min-height: 100dvh;
  padding: 1rem 1.25rem;
}

.landscape { position: absolute; inset: 0; width: 100%; height: 100%; }
.story { position: relative; display: flex; flex-direction: column; gap: 0.6rem; }
.perch { flex: 1; min-height: 9rem; }

h1 {
  margin: 0 0 0.6rem;
  font: 600 2.1rem/1.1 Georgia, "Times New Roman", serif;
  text-shadow: 0 2px 12px rgb(5 12 40 / 0.5);
}

/* ## Buttons */

button { border: 0; color: var(--ink); background: var(--glass); }
button:hover { background: rgb(44 58 100 / 0.9); }
button[aria-pressed="true"] { color: #141a30; background: var(--ink); }

.places { display: flex; flex-wrap: wrap; gap: 0.35rem; }
.places button { flex: auto; gap: 0.35rem; padding-inline: 0.55rem; border-radius: 2rem; }

/* ## The close-up, which has the same shape as the camera in picture/lens.stet */

.lens { position: relative; aspect-ratio: 32 / 38; height: calc(100dvh - 2rem); container-type: inline-size; }

.lens canvas {
  position: absolute;
  inset: 0;
  width: 100%;
  height: 100%;
  border-radius: 1.4rem;
  box-shadow: 0 0 0 3px rgb(255 255 255 / 0.9), 0 0.8rem 2.5rem rgb(5 12 40 / 0.5);
  cursor: crosshair;
  touch-action: none;
}

.lens .alert { position: absolute; inset: 40% 10% auto; }

/* Everything that lies over the close-up is sized to match it. */
.lens > div { position: absolute; font-size: max(2.1cqw, 10px); }
.lens button { min-height: 0; font-size: inherit; }

.tools { top: 30%; left: 2.2%; display: grid; gap: 0.35em; width: 11%; }
.tools button { flex-direction: column; gap: 0.1em; height: auto; padding: 0.5em 0; border-radius: 0.8em; }
.tools button:disabled { opacity: 0.55; }
.tools svg { width: 1.35em; height: 1.35em; }

.designs { top: 2%; right: 2.2%; display: grid; grid-template-columns: 1fr 1fr; gap: 0.35em; width: 39%; }
.designs span { align-self: center; font-weight: 600; text-align: center; color: #141a30; }
.designs button { height: auto; padding: 0.45em 0; border-radius: 2em; }
