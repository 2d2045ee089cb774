@import "stet/look";
@palette { color: #ff9a4d; gray: cool }

:root { color-scheme: dark; }
body { margin: 0; background: #0d1426; }
main { position: relative; display: grid; grid-template-columns: 1fr auto; height: 100dvh; padding: 1rem; }
.landscape { position: absolute; inset: 0; width: 100%; height: 100%; }

/* The close-up has the same shape as the camera in picture/lens.stet. */
.lens { position: relative; aspect-ratio: 32 / 38; height: 95dvh; }
.lens canvas { position: absolute; inset: 0; width: 100%; height: 100%; touch-action: none; }
.lens .alert { position: absolute; inset: 40% 10% auto; }
