@import "stet/look";
@palette { color: #2fb8b0; gray: cool }

:root {
  color-scheme: dark;
  --font-size: 14px;
  --font-heading: "Iowan Old Style", Palatino, Georgia, serif;
  --night: #08131f;
  --glass: #08131fd9;
  --risk: #ff6cba;
  --expected: #c9bcff;
  --edge: #ffffff1f;

  /* The colors of wakes at 10, 14, 18 and 22 knots, as in draw/wakes.stet. */
  --calm: #3fe8d2;
  --easy: #d2f07c;
  --brisk: #ffa538;
  --racing: #ff3524;
}

html, body { height: 100%; overflow: hidden; background: var(--night); }
main.dark { --background: var(--night); --card: var(--night); background: var(--night); }
main { position: fixed; inset: 0; display: grid; grid-template-columns: 1fr 320px; }
.ocean { position: relative; overflow: hidden; }
canvas { position: absolute; width: 100%; height: 100%; touch-action: none; cursor: crosshair; }
canvas:focus-visible { outline: 2px solid var(--calm); outline-offset: -2px; }
canvas.looking { cursor: grab; }
.zoom { position: absolute; top: 3.4rem; right: 0.25rem; width: 10rem; }
.no-gpu { position: absolute; inset: 45% 0 auto; text-align: center; }

@media (max-width: 760px) and (orientation: portrait) {
  main { grid-template: 58% 42% / 100%; }
}

/* Only the latest news is shown, over the northern shore, and a stroke can pass under it. */
.toasts {
  --toasts-inset: 0.75rem auto auto 0.75rem;
  width: fit-content;
  max-width: max(100vw - 480px, 14rem);
  pointer-events: none;
}

.toast { padding-block: 0.3rem; font-size: 13px; background: var(--glass); pointer-events: none; }
.toast ~ .toast { display: none; }
.toast button { pointer-events: auto; }
