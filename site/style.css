@import "stet/look";
@palette { color: #c8501a; gray: warm }

:root {
  --font-heading: "Iowan Old Style", "Palatino Linotype", Palatino, Georgia, serif;
  --radius: 10px;
  --paper: rgb(252 248 240 / 0.9);

  /* From the bottom of the window, this clears the toolbar and its margin. */
  --above-toolbar: 4.6rem;
}

html, body { margin: 0; height: 100%; overflow: hidden; background: #c9d6e4; }
canvas { position: fixed; inset: 0; width: 100%; height: 100%; touch-action: none; }

.panel {
  position: fixed;
  margin: 0;
  padding: 0.6rem 0.9rem;
  border-radius: var(--radius);
  color: var(--foreground);
  background: var(--paper);
  box-shadow: 0 2px 14px rgb(20 30 60 / 0.18);
}

.crosshair { position: fixed; translate: -50% -50%; display: flex; font-size: 1.5rem; color: #16204a; filter: drop-shadow(0 0 1px white) drop-shadow(0 0 1px white); pointer-events: none; }

.notice { top: 45%; left: 50%; translate: -50% -50%; }

.toolbar { bottom: 12px; left: 50%; translate: -50%; display: flex; gap: 4px; padding: 5px; }
.toolbar button { white-space: nowrap; }
.toolbar .cold[aria-pressed="true"] { background: #cfe4f7; }
.toasts { --toasts-inset: auto 12px var(--above-toolbar) auto; }
.help { width: min(36rem, 100vw - 24px); font-size: 0.9rem; }
.help h2 { outline: none; }
.help p { color: var(--foreground); }
.help .shortcuts { display: grid; grid-template-columns: 1fr 1fr; gap: 0 2rem; }

.caption { bottom: var(--above-toolbar); left: 50%; translate: -50%; width: max-content; max-width: calc(100vw - 24px); padding: 0.35rem 0.9rem; font-size: 0.875rem; text-align: center; pointer-events: none; }

.almanac { top: 12px; left: 12px; width: 20.5rem; display: grid; grid-template-columns: 1fr auto; gap: 0.3rem 0.5rem; align-items: baseline; }
.almanac h1 { margin: 0; font-size: 1.1rem; white-space: nowrap; }
.season { margin: 0; font-size: 0.8rem; color: var(--primary-text); white-space: nowrap; }
.timeline { grid-column: 1 / -1; position: relative; cursor: pointer; touch-action: none; user-select: none; }
/* A tap just outside the strip counts, so that a finger can find it and reach both of its ends. */
.timeline::before { content: ""; position: absolute; inset: -0.6rem -0.9rem; }
.history { position: relative; display: block; width: 100%; height: 24px; border-radius: 3px; background: rgb(60 50 40 / 0.08); }
.history polygon { fill: #e5762b; }
.history .cold { fill: #a9cdf0; }
.history .ahead { fill: rgb(236 232 224 / 0.6); }
.history :is(path, polyline) { fill: none; vector-effect: non-scaling-stroke; }
.history path { stroke-width: 5; stroke-linecap: round; }
.history .strings { stroke: #4a2511; }
.history .taken-down { stroke: #0b5d2e; stroke-linecap: square; }
.history .snaps { stroke: #1f4fa8; }
.history polyline { stroke: #3c3228; stroke-width: 1; }
.marker { position: absolute; inset-block: -3px; width: 2px; margin-left: -1px; border-radius: 1px; background: var(--foreground); pointer-events: none; }
.census { grid-column: 1 / -1; display: flex; justify-content: space-between; margin: 0; padding: 0; list-style: none; font-size: 0.8rem; font-variant-numeric: tabular-nums; }
.census li { margin: 0; }
.behind { grid-column: 1 / -1; display: flex; align-items: center; gap: 4px; height: 1.75rem; font-size: 0.8rem; line-height: 1.1; }
.behind p { margin: 0 auto 0 0; color: var(--primary-text); font-variant-numeric: tabular-nums; }
.behind button { height: 100%; min-height: 0; padding: 0 0.4rem; font-size: 0.75rem; box-shadow: inset 0 0 0 1px rgb(60 50 40 / 0.3); }

.news { position: fixed; top: 12px; right: 12px; max-width: calc(100vw - 23.5rem); display: grid; justify-items: end; gap: 4px; margin: 0; padding: 0; list-style: none; pointer-events: none; }
.news li { margin: 0; font-size: 0.8rem; animation: news 0.4s; }
.news li:not(:first-child, :hover, :focus-within) { opacity: 0.75; }
.news button { display: block; padding: 0.2rem 0.7rem; border-radius: var(--radius); color: var(--foreground); background: var(--paper); pointer-events: auto; }
.news button:hover { text-decoration: underline; }
@keyframes news { from { opacity: 0; translate: 0 -6px; } }
.swatch { display: inline-block; width: 0.95em; height: 0.95em; margin-right: 0.45em; vertical-align: -0.13em; fill: none; stroke-width: 2.2; }

.card-of-bird { top: 12px; right: 12px; width: 22rem; font-size: 0.8rem; }
.card-of-bird header { display: flex; align-items: baseline; gap: 0.5rem; }
.card-of-bird h2 { margin: 0; font-size: 1.1rem; white-space: nowrap; }
.card-of-bird button { margin: -0.3rem -0.5rem 0 auto; align-self: start; }
.card-of-bird p { margin: 0; }
.standing { color: var(--muted-foreground); }
.card-of-bird dl { display: grid; grid-template-columns: 8rem 1fr 4rem; gap: 0.1rem 0.5rem; align-items: center; margin: 0.4rem 0 0; }
.card-of-bird :is(dt, dd) { margin: 0; font-weight: normal; }
.amount { text-align: right; font-variant-numeric: tabular-nums; white-space: nowrap; }
.bar { height: 7px; border-radius: 4px; overflow: hidden; background: rgb(60 50 40 / 0.1); }
.bar div { height: 100%; transition: width 0.2s; }
.bar .reserve { background: #8a7460; }
.bar .cost { background: #3f69b5; }
.bar .saving { background: #e5762b; }

/* On a phone each panel has a cell of its own, so that none can cover another. */
@media (max-width: 720px) {
  .panels { position: fixed; inset: 12px; display: grid; grid-template: "almanac" "news" "." 1fr "caption" "card" "toolbar" / minmax(0, 1fr); pointer-events: none; }
  .panels > * { position: static; translate: none; }
  .almanac, .card-of-bird, .toolbar { pointer-events: auto; }
  .almanac { grid-area: almanac; width: auto; }
  .news { grid-area: news; margin-top: 12px; max-width: none; justify-items: start; }
  .caption { grid-area: caption; justify-self: center; margin-bottom: 8px; }
  .card-of-bird { grid-area: card; width: auto; margin-bottom: 8px; }
  .toolbar { grid-area: toolbar; justify-self: center; gap: 0; }
  .toolbar button { font-size: 0.8rem; }
  .toolbar button:not(.icon) { padding-inline: 0.5rem; }
  .toolbar .take-down { width: 44px; }
  .toolbar .primary svg, .toolbar .take-down span, .help :is(.keys, .shortcuts) { display: none; }
  .news li:not(:first-child) { display: none; }

  /* The notice is a toast, which floats over the page and can't have a cell. If a card or a caption
     has the place above the toolbar, it goes to the top of the empty row. From the top of the window,
     this clears the almanac with its offers to go on, and a story of two lines under that. */
  :root { --below-news: 13rem; }
  main:has(.card-of-bird, .caption) .toasts { --toasts-inset: var(--below-news) 12px auto auto; }
  .toast { font-size: 0.8rem; }
}

/* Sideways, the card or the news goes beside the strip, and all shrink to leave the trees in view. */
@media (min-width: 540px) and (max-width: 720px) and (max-height: 430px) {
  .panels { inset: 6px; grid-template: "almanac side" ". ." 1fr "caption caption" "toolbar toolbar" / 18.25rem minmax(0, 1fr); column-gap: 6px; align-items: start; }
  .almanac, .card-of-bird { padding: 0.3rem 0.6rem 0.4rem; }
  .almanac { row-gap: 0.2rem; }
  .almanac h1, .card-of-bird h2 { font-size: 0.95rem; }
  .timeline::before { inset-inline: -0.6rem; }
  .behind button { padding-inline: 0.3rem; }
  .season, .census, .behind, .news li, .card-of-bird, .card-of-bird dt, .caption, .toast { font-size: 0.75rem; }
  .news, .card-of-bird { grid-area: side; justify-self: end; margin: 0; }
  .news { justify-items: end; }
  .card-of-bird { width: min(100%, 19rem); }
  .card-of-bird header { gap: 0.25rem; }
  .card-of-bird dl { grid-template-columns: 7rem 1fr 3.6rem; gap: 0 0.3rem; margin-top: 0.1rem; }
  .caption { max-width: 25rem; margin-bottom: 4px; padding: 0.2rem 0.6rem; }
  .toolbar { padding: 2px; }
  .toolbar .cold span { display: none; }
  .toolbar .cold { width: 44px; }

  /* The notice stays at the bottom. It clears the toolbar, which is lower here, and the hint or the
     farewell if one is showing, which may take two lines. */
  :root { --above-toolbar: 3.7rem; --above-caption: calc(var(--above-toolbar) + 3rem); }
  .toasts, main:has(.card-of-bird) .toasts { --toasts-inset: auto 6px var(--above-toolbar) auto; }
  main:has(.caption) .toasts { --toasts-inset: auto 6px var(--above-caption) auto; }
  .toast { padding-block: 0.2rem; }
}

/* Six buttons of a finger's width are a little too many for the narrowest phones. */
@media (max-width: 389px) {
  .toolbar { width: max-content; max-width: calc(100vw - 8px); }
  .toolbar .cold span { display: none; }
  .toolbar button:not(.primary) { flex-shrink: 1; width: 44px; min-width: 0; }
}
