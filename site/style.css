@import "stet/look";

@palette { color: #2fd590 }

:root {
  --night: #07100e;
  --panel: #0f1c18;
  --edge: #24392f;
  --ink: #e6efe4;
  --faint: #9db3a6;
  --foxfire: #5dffb4;
  --amber: #ffc555;
  --slug: #ff9a62;
  --font-size: 1rem;
  --radius: 10px;
  --font-heading: "Iowan Old Style", "Palatino Linotype", Palatino, Georgia, serif;
}

body { background: radial-gradient(ellipse at 50% 40%, #12261f, var(--night) 75%) var(--night) }
h1, h2 { font-family: var(--font-heading) }

.game {
  display: grid;
  grid-template: auto auto minmax(14rem, 1fr) auto auto / minmax(0, 1fr);
  height: 100dvh;
  max-width: 90rem;
  margin: auto;
  padding: 0.75rem 1.25rem;
  color: var(--ink);
  background: none;
}

/* The masthead */

.masthead { display: grid; grid-template-columns: 1fr auto 1fr; align-items: center; gap: 0.5rem }
.masthead h1 { margin: 0; font-size: 1.5rem; color: var(--foxfire); text-shadow: 0 0 1rem #5dffb488 }
.masthead h1 span { font-size: 1.05rem; font-style: italic; font-weight: 400; color: var(--faint); text-shadow: none }
.masthead h2 { margin: 0; font-size: 1.5rem; font-weight: 400 }
.masthead.crowded h1 { white-space: nowrap }
.masthead.crowded h2 { overflow: hidden; white-space: pre; text-overflow: ellipsis }
.masthead .buttons { justify-content: end }

.message { min-height: 1.5rem; margin: 0.125rem 0; text-align: center; color: var(--faint) }
.message.refused { color: var(--slug) }

/* The board's proportions are `length` and `girth` in src/picture/layout.stet. */

.stage { container-type: size; display: grid; place-items: center }
.board { position: relative; width: min(100cqw, 100cqh * 18 / 10.2); aspect-ratio: 18 / 10.2 }
.board canvas { position: absolute; inset: 0; width: 100%; height: 100% }
#log { touch-action: none; user-select: none; cursor: crosshair; border-radius: 1rem }
#log.pruning { cursor: cell }

@container (orientation: portrait) {
  .board { width: min(100cqw, 100cqh * 10.2 / 18); aspect-ratio: 10.2 / 18 }
}

.legend { display: flex; flex-wrap: wrap; justify-content: center; gap: 0 1rem; margin: 0 0 0.5rem; padding: 0; font-size: 0.8rem; color: var(--faint) }
.legend li { display: flex; align-items: center; gap: 0.3rem; margin: 0 }
.legend li::before { content: ""; width: 0.85rem; height: 0.85rem; border: 1px solid #ffffff40; border-radius: 50% }
.legend b { color: var(--ink) }
.wood-soft::before { background: #6c5d38 }
.wood-firm::before { background: #33251c }
.wood-heartwood::before { background: #732c22 }
.wood-knot::before { background: #050404; box-shadow: inset 0 0 0 2px #54402c }

/* The warning of a failed save comes back at each move, so it lies over the legend, clear of the pores and the panel. */

.toasts { --above: 6.125rem; --toasts-inset: auto 0 var(--above) 0; width: fit-content; max-width: calc(100vw - 0.5rem); margin-inline: auto }
.toast { gap: 0.5rem; padding: 0.125rem 0.25rem 0.125rem 0.625rem; font-size: 0.85rem; line-height: 1.15 }
.toast [aria-label=Dismiss] { display: none }

/* The panel below the log */

.panel {
  display: flex;
  align-items: center;
  justify-content: space-between;
  gap: 0.5rem 1.5rem;
  width: min(100%, 72rem);
  min-height: 5.25rem;
  margin-inline: auto;
  padding: 0.625rem 1.25rem;
  border: 1px solid var(--edge);
  border-radius: 1rem;
  background: var(--panel);
}

.standing { display: flex; align-items: center; gap: 0.5rem 1.25rem }
.back-to-best { flex-direction: column; gap: 0; min-height: 2.75rem; padding-block: 0; font-size: 0.9rem; line-height: 1.15; white-space: normal }
.back-to-best small { font-size: 0.9em; color: var(--foxfire) }
.back-to-best:disabled small { color: inherit }

.figures { --apart: 0.75rem; display: flex; flex: auto; gap: var(--apart); margin: 0; white-space: nowrap }
.figures > div { flex: auto }
.figures > div + div { padding-inline-start: var(--apart); border-inline-start: 1px solid var(--edge) }
.figures dt { font-size: 0.7rem; letter-spacing: 0.08em; text-transform: uppercase; color: var(--faint) }
.figures dd { margin: 0; color: var(--faint); font-variant-numeric: tabular-nums }
.figures b { font: 600 1.6rem/1.2 var(--font-heading); color: var(--ink) }
.figures .growth { min-width: 7rem }
.gauge { display: block; max-width: 7rem; height: 4px; border-radius: 2px; background: var(--edge) }
.gauge span { display: block; height: 100%; border-radius: inherit; background: var(--foxfire); box-shadow: 0 0 0.5rem var(--foxfire) }

.buttons { display: flex; align-items: center; gap: 0.375rem }
.release { min-height: 2.75rem }
.draft-buttons { margin-inline-end: 0.25rem }
.release, .try { border: 0; font-weight: 600; color: #2a1204; background: var(--slug) }
:is(.release, .try):hover:enabled { background: #ffb184 }
.slug-icon { width: 1.4em; height: 1em; fill: currentColor; stroke: currentColor; stroke-width: 1.8; stroke-linecap: round; stroke-linejoin: round }
.suspense { margin: 0; font: italic 1.2rem var(--font-heading); color: var(--slug) }

.brushes { display: flex; flex: auto; gap: 0.25rem }
.brushes button { display: grid; flex: auto; justify-items: center; gap: 0.125rem; padding: 0.375rem 0.5rem; border: 1px solid transparent; border-radius: var(--radius); font-size: 0.8rem; line-height: 1.2; color: var(--faint) }
.brushes button:hover { background: var(--edge) }
.brushes button[aria-pressed=true] { border-color: var(--foxfire); color: var(--ink); background: #5dffb418 }
.swatch { display: grid; width: 1.6rem; height: 1.6rem }
.swatch svg { width: 100%; height: 100% }
.swatch.wood::before { content: ""; border: 1px solid #ffffff40; border-radius: 50% }
.swatch.food { padding: 0.2rem; border-radius: 50%; color: #5c3312; background: var(--amber) }
.swatch.mushroom { color: var(--foxfire) }

.settings { display: flex; flex: auto; align-items: end; gap: 0.75rem }
.settings label, .slug-count { display: grid; gap: 0.125rem; margin: 0; font-size: 0.7rem; font-weight: 400; line-height: 1.2; letter-spacing: 0.08em; text-transform: uppercase; color: var(--faint) }
.settings input { width: 100%; min-width: 0; font-size: 1rem; letter-spacing: 0; color: var(--ink) }
.settings .name { flex: 1; min-width: 0 }
.allowance { width: 3.75rem }
.allowance input { text-align: center }
.slug-count .slug-icon { color: var(--slug) }

.verdict .buttons { gap: 0.625rem }
.verdict [aria-pressed=true] { color: var(--foxfire) }
.total { display: flex; align-items: center; gap: 0.75rem; font-size: 1.35rem }
.total b { font: 600 2.6rem/1 var(--font-heading); color: var(--foxfire); text-shadow: 0 0 1rem #5dffb466 }
.reckoning { flex: 1 }
.reckoning p { margin: 0 }
#comparison { font-size: 0.9rem; color: var(--faint) }

.stars, .stars span { display: inline-flex; color: #587064 }
.stars .earned { color: var(--amber) }
.stars .earned svg { fill: currentColor }

@media (prefers-reduced-motion: no-preference) {
  .verdict .earned { animation: pop 0.4s backwards }
  .verdict .earned:nth-child(2) { animation-delay: 0.15s }
  .verdict .earned:nth-child(3) { animation-delay: 0.3s }
}

@keyframes pop {
  from { scale: 0 }
  60% { scale: 1.4 }
}

/* The dialogs */

.leaflet { width: 52rem; max-width: calc(100vw - 1.5rem); color: var(--ink); background: var(--panel) }
.leaflet header { display: flex; align-items: center; justify-content: space-between }
.leaflet h2 { margin: 0; font-size: 1.6rem; font-weight: 400 }

.making { display: flex; flex-wrap: wrap; gap: 0.625rem }
.making button { min-height: 2.75rem; max-width: 100% }
.making button + button { display: grid; align-content: center; gap: 0; padding-block: 0; line-height: 1.15 }
.making small { overflow: hidden; font-size: 0.8em; text-overflow: ellipsis; color: var(--faint) }

.forest { display: grid; grid-template-columns: repeat(auto-fill, minmax(8.75rem, 1fr)); gap: 0.625rem; padding: 0; list-style: none }
.forest li { margin: 0 }
.forest .log-card { display: grid; grid-template-columns: 100%; gap: 0.25rem; width: 100%; padding: 0.5rem; border: 1px solid var(--edge); border-radius: var(--radius); font-size: 0.85rem; text-align: start }
.forest .log-card:hover { background: var(--edge) }
.forest [aria-current=true] { border-color: var(--foxfire) }
.log-card strong { white-space: pre-wrap; overflow-wrap: anywhere }
.par { font-size: inherit; color: var(--faint) }
.facts { display: flex; height: 1.25rem; align-items: center; gap: 0.375rem; color: var(--faint) }
.slugs { display: inline-flex; margin-inline-start: auto; color: var(--slug) }

#made { margin-top: 0.5rem }
#made li { display: grid; grid-template: 1fr auto / 100% }
#made .log-card { grid-template-rows: auto 1fr auto auto; align-items: start }
#made .buttons { flex-wrap: wrap; gap: 0 }
#made .icon { margin-inline-start: auto }
#made .buttons button { padding-inline: 0.375rem; font-size: 0.8rem; color: var(--faint) }

.renaming { width: 26rem; margin: auto }
.renaming form { gap: 0.5rem; margin-top: 0.5rem }
#name-refusal, .too-late { margin: 0; font-size: 0.9rem; color: var(--slug) }

.sending { width: 36rem }
.sending h2, .renaming h2 { font-size: 1.3rem }
.sending p { margin: 0.75rem 0 }
.confirm { color: var(--ink); background: var(--panel) }
.sending h2, .confirm h2 { white-space: pre-wrap; overflow-wrap: anywhere }
.sending textarea { display: block; width: 100%; height: 6rem; resize: none; font: 0.8rem monospace; word-break: break-all }
.sending button { display: flex; margin: 0.75rem 0 0 auto }

.forest .thumbnail { width: 100%; height: auto; border-radius: 6px; background: #2b1f18 }
.thumbnail line { stroke: var(--foxfire); stroke-width: 0.18; stroke-linecap: round }
.thumbnail .food { fill: var(--amber) }
.thumbnail .mushrooms { fill: #b4b0bd }

.help { display: grid; grid-template-columns: repeat(auto-fit, minmax(min(18rem, 100%), 1fr)); gap: 0.75rem 2rem; font-size: 0.92rem }
.leaflet h3 { margin: 0; font: 1.25rem var(--font-heading); color: var(--foxfire) }
.help p { margin: 0.5rem 0 }
.help ul { justify-content: start; padding: 0 }
.help li { display: flex; align-items: center; gap: 0.375rem }
.help .shortcuts { font-size: 0.8rem }

/* On a small screen, what's round the log has a fixed height, so that the log never moves under a finger. */

@media (max-width: 60rem), (max-height: 30rem) {
  .message { display: grid; align-content: center; height: 2.25rem; font-size: 0.85rem; line-height: 1.25; text-wrap: balance }
}

@media (max-width: 72rem), (max-height: 30rem) {
  .panel { flex-wrap: wrap; align-content: center; height: 7.25rem; gap: 0.375rem 0.75rem; padding: 0.375rem 0.75rem }
  .toasts { --above: 8.125rem }
  .standing, .verdict .buttons { flex-basis: 100%; justify-content: space-between }
  .verdict .buttons button { flex: auto }
  .maker { row-gap: 0.125rem; padding-block: 0 }
  .brushes, .settings { flex-basis: 100% }
  .brushes button { gap: 0; padding-block: 0.15rem }
  .swatch { width: 1.35rem; height: 1.35rem }
  .masthead.crowded h1 span { display: none }
}

@media (max-width: 40rem), (max-height: 30rem) {
  .game { padding: 0.25rem 0.5rem 0.5rem }
  .masthead { grid-template-columns: auto 1fr auto }
  .masthead h1, .masthead h2 { font-size: 1.05rem; text-align: center }
  .masthead h1 span, .release svg, .segmented svg { display: none }
  .masthead.crowded { grid-template-columns: minmax(0, 1fr) auto }
  .masthead.crowded h1 { display: none }
  .masthead.crowded h2 { display: -webkit-box; -webkit-box-orient: vertical; -webkit-line-clamp: 2; padding-inline-start: 0.25rem; font-size: 0.95rem; line-height: 1.15; text-align: start; white-space: pre-wrap; overflow-wrap: anywhere }
  .making button { flex: auto }
  .masthead .buttons, .tools { gap: 0 }
  .masthead .draft-buttons { gap: 0.25rem; margin: 0 }
  .draft-buttons button { padding-inline: 0.45rem; font-size: 0.8rem }
  .legend { column-gap: 0.625rem; margin-bottom: 0.25rem; font-size: 0.72rem }
  .toasts { --above: 7.75rem }
  .panel { column-gap: 0.25rem; padding-inline: 0.5rem }
  .panel button { padding-inline: 0.45rem; font-size: 0.8rem }
  .panel button.icon { width: 1.75rem; min-width: 0; padding: 0 }
  .standing { column-gap: 0.5rem }
  .figures { --apart: 0.5rem }
  .figures dt { letter-spacing: 0; text-transform: none }
  .figures dd { font-size: 0.8rem }
  .figures b { font-size: 1.2rem }
  .figures .growth { min-width: 3.75rem }
  .total { flex-direction: column; gap: 0; padding-inline-end: 0.5rem; font-size: 0.9rem }
  .total b { font-size: 1.8rem }
  .reckoning, #comparison { font-size: 0.8rem }
  .brushes { gap: 0 }
  .panel .brushes button { padding-inline: 0.1rem; font-size: 0.68rem }
  .settings { gap: 0.375rem }
  .settings label, .slug-count { letter-spacing: 0; text-transform: none }
  .settings input { padding-inline: 0.375rem }
  .allowance { width: 2.6rem }
  .panel .slug-count button { min-width: 1.75rem }
}

/* The tools and the slugs' button have to share a row, since the panel has no room for a third. */
@media (max-width: 22.25rem) {
  .game { padding-inline: 0.25rem }
  .panel button { padding-inline: 0.3rem; font-size: 0.72rem }
}

/* A phone on its side has the panel beside the log. */
@media (max-height: 30rem) and (orientation: landscape) {
  .game { grid-template: auto auto minmax(10rem, 1fr) auto / minmax(0, 1fr) 16rem; column-gap: 0.5rem }
  .masthead, .message { grid-column: 1 / -1 }
  .message { height: 1.5rem }
  .toasts { --toasts-inset: auto 17rem 0.125rem 0.25rem }
  .panel { grid-area: 3 / 2 / 5; justify-content: center; height: auto; row-gap: min(1rem, 2.5dvh) }
  .standing { flex-wrap: wrap; justify-content: center; row-gap: inherit }
  .figures { flex-basis: 100% }
  .verdict .buttons { flex-wrap: wrap; padding-inline: 0.5rem }
  .maker { row-gap: 0.25rem }
  .brushes, .settings { flex-wrap: wrap; justify-content: space-between }
  .brushes button { flex-basis: 25% }
  .settings .name { flex-basis: 100% }
}
