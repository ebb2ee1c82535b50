@import "stet/look";

@palette { color: #2fd590 }

:root {
  --night: #07100e;
  --panel: #0f1c18;
  --edge: #24392f;
  --ink: #e6efe4;
  --faint: #9db3a6;
  --foxfire: #5dffb4;
  --amber: #ffc555;
  --slug: #ff9a62;
  --font-size: 1rem;
  --radius: 10px;
  --font-heading: "Iowan Old Style", "Palatino Linotype", Palatino, Georgia, serif;
}

body { background: radial-gradient(ellipse at 50% 40%, #12261f, var(--night) 75%) var(--night) }
h1, h2 { font-family: var(--font-heading) }

.game {
  display: grid;
  grid-template: auto auto minmax(14rem, 1fr) auto / minmax(0, 1fr);
  height: 100dvh;
  max-width: 90rem;
  margin: auto;
  padding: 0.75rem 1.25rem;
  color: var(--ink);
  background: none;
}

/* The masthead */

.masthead { display: grid; grid-template-columns: 1fr auto 1fr; align-items: center; gap: 0.5rem }
.masthead h1 { margin: 0; font-size: 1.5rem; color: var(--foxfire); text-shadow: 0 0 1rem #5dffb488 }
.masthead h1 span { font-size: 1.05rem; font-style: italic; font-weight: 400; color: var(--faint); text-shadow: none }
.masthead h2 { margin: 0; font-size: 1.5rem; font-weight: 400 }

.message { min-height: 1.5rem; margin: 0.125rem 0; text-align: center; color: var(--faint) }

/* The board's proportions are `length` and `girth` in src/picture/layout.stet. */

.stage { container-type: size; display: grid; place-items: center }
.board { position: relative; width: min(100cqw, 100cqh * 18 / 10.2); aspect-ratio: 18 / 10.2 }
.board canvas { position: absolute; inset: 0; width: 100%; height: 100% }

@container (orientation: portrait) {
  .board { width: min(100cqw, 100cqh * 10.2 / 18); aspect-ratio: 10.2 / 18 }
}
