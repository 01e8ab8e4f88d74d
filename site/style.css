@import "stet/look";

@palette { color: #a8431a; gray: warm }

:root {
  --font-heading: "Iowan Old Style", "Palatino Linotype", Palatino, Georgia, serif;
  --radius: 8px;
  --paper: light-dark(#f4ecd9, #191510);
  --sheet: light-dark(#fffaee, #231d16);
  --ink: light-dark(#33261a, #f2e9d8);
  --faded: light-dark(#6d5c47, #b9ab94);
  --rule: light-dark(#ddd0b2, #443a2c);
  --ember: light-dark(#a8431a, #f29560);
  --leaf: light-dark(#356b30, #94cc7c);
  --background: var(--paper);
  --foreground: var(--ink);
  --card: var(--sheet);
  --popover: var(--sheet);
  --secondary: light-dark(#f4ecd9, #2e261d);
  --muted: var(--secondary);
  --accent: light-dark(#f7e7cd, #33291e);
  --muted-foreground: var(--faded);
  --border: var(--rule);
}

h1, h2, h3, p, dl, dd { margin: 0; }
h1, h2, h3 { font-family: var(--font-heading); letter-spacing: 0; }
small, .hint { color: var(--faded); }

/* The width is capped by the window's height, so that the map and what's under it fit on screen. */
.game {
  display: grid;
  grid-template-columns: minmax(0, 1fr) 20.5rem;
  gap: 0.6rem 1rem;
  max-width: max(70rem, (100dvh - 17rem) * 1000 / 640 + 23.5rem);
  margin: 0 auto;
  padding: 0.6rem 1rem;
}

/* The top bar */
.top { grid-column: 1 / -1; display: flex; flex-wrap: wrap; align-items: center; gap: 0.4rem 1.5rem; }
.top h1 { font-size: 1.7rem; font-style: italic; margin-inline-end: auto; }
.standing { display: flex; gap: 1.5rem; }
.standing > div { display: grid; grid-template-columns: auto auto; align-items: baseline; gap: 0 0.4rem; }
.standing dt { color: var(--faded); font-size: 0.8rem; }
.standing b { font-size: 1.15rem; font-variant-numeric: tabular-nums; }
.bar { grid-column: 1 / -1; height: 4px; border-radius: 2px; background: var(--rule); overflow: hidden; }
.bar > div { height: 100%; background: var(--ember); transition: width 0.6s; }
.met .bar > div { background: var(--leaf); }

/* The map */
.field { position: relative; display: grid; gap: 0.5rem; align-content: start; }
#ranch { border-radius: 12px; }
#map { display: block; width: 100%; aspect-ratio: 1000 / 640; border-radius: 12px; cursor: pointer; }
/* It lies in the sky, where it hides no patch. */
.forecast-label { position: absolute; inset: 0.7rem 0.7rem auto auto; display: grid; padding: 0.4rem 0.8rem; border-radius: 8px; background: #1f3644; color: #fff8ea; line-height: 1.3; pointer-events: none; }

.caption { display: flex; flex-wrap: wrap; justify-content: center; align-items: center; gap: 0 1.4rem; min-height: 1.6rem; font-size: 0.87rem; text-align: center; }
.swatch { display: inline-block; flex: none; width: 1.05em; height: 1.05em; margin-inline-end: 0.4em; vertical-align: -0.17em; clip-path: polygon(50% 0, 100% 25%, 100% 75%, 50% 100%, 0 75%, 0 25%); }
.swatch-short { background: #b3cc6b; }
.swatch-medium { background: #4f8a3f; }
.swatch-tall { background: #c4954b; }

.choices { display: flex; flex-flow: row wrap; justify-content: space-between; align-items: center; gap: 0.3rem; margin: -0.4rem 0 0; padding: 0; border: 0; }
.choices > small { margin-inline: auto 0.2rem; }
.choices .segmented { background: var(--rule); }

/* The hills' cards */
.hills { display: grid; grid-template-columns: repeat(4, 1fr); gap: 0.5rem; }
.hills article { container-type: inline-size; padding: 0.6rem; border: 1px solid var(--rule); border-radius: 12px; background: var(--sheet); }
.hills .at-risk { border-color: var(--ember); }
.hills header { display: flex; flex-wrap: wrap; justify-content: space-between; align-items: baseline; gap: 0 0.4rem; }
.hills h2 { font-size: clamp(0.75rem, 8.2cqi, 1.1rem); }
.hills .count { font-size: clamp(0.72rem, 7.4cqi, 1rem); white-space: nowrap; }
.at-risk .count b { color: var(--ember); }
.hills .needs { margin-top: 0.15rem; border: 0; border-radius: 0; background: none; }
.needs :is(table, thead, tr) { background: none; }
.hills .needs :is(td, th) { height: auto; min-width: 0; padding: 0.05rem 0; border: 0; background: none; box-shadow: none; font-size: min(0.85rem, 7.2cqi); text-align: center; }
.hills .needs thead th { color: var(--faded); font-size: min(0.72rem, 6.1cqi); line-height: 1.1; white-space: normal; }
.hills .needs tr > :first-child { width: 60%; font-weight: 400; text-align: start; }
.amount { color: var(--ember); font-weight: 700; }
.amount.met { color: var(--leaf); }

/* The panel beside the map */
.panel {
  display: flex;
  flex-direction: column;
  gap: 0.8rem;
  padding: 0.8rem 1rem 1rem;
  border: 1px solid var(--rule);
  border-radius: 12px;
  background: var(--sheet);
}
.panel section { display: grid; gap: 0.35rem; }
.panel header { display: flex; align-items: center; justify-content: space-between; }
.panel h2 { font-size: 1.15rem; }
.panel output { font-weight: 700; }
.hint { font-size: 0.8rem; line-height: 1.35; }
.tools { display: grid; grid-template-columns: 1fr 1fr; gap: 0.4rem; }
.tools button { justify-content: start; height: auto; padding: 0.4rem 0.6rem; text-align: start; line-height: 1.2; }
.tools svg { width: 1.35rem; height: 1.35rem; color: var(--ember); }
.tools small { display: block; font-weight: 400; }
.tools [aria-pressed="true"] { border-color: var(--ember); background: light-dark(#fce6cf, #452a18); box-shadow: 0 0 0 1px var(--ember); }
.advice { margin-top: auto; padding: 0.55rem 0.75rem; border-radius: 8px; background: light-dark(#e9efd3, #2b331d); font-size: 0.87rem; line-height: 1.4; }
.advice.refused { background: light-dark(#fbdcc8, #4d2614); }
.go { min-height: 2.75rem; font-size: 1rem; }

.sums { font-size: 0.87rem; font-variant-numeric: tabular-nums; }
.sums > div { display: flex; justify-content: space-between; gap: 1rem; }
.sums > :last-child { margin-top: 0.2rem; padding-top: 0.2rem; border-top: 1px solid var(--rule); font-weight: 700; }
.sums > :last-child dd { color: var(--leaf); }
.sums > :last-child dd.loss { color: var(--ember); }

.diary { display: grid; gap: 1rem; }
.diary > div { padding-inline-start: 0.8rem; border-inline-start: 3px solid var(--rule); animation: arrive 0.5s; }
.diary > :last-child { border-color: var(--ember); }
.diary dd { font: 1.1rem / 1.35 var(--font-heading); }
@keyframes arrive { from { opacity: 0; translate: 0 0.5rem; } }

/* Dialogs that open with a picture */
dialog.scene { width: min(56rem, 100vw - 1rem); max-width: none; max-height: calc(100dvh - 1rem); gap: 0; padding: 0; background: var(--sheet); }
.scene > * { margin: 0; min-width: 0; }
.hero { position: relative; }
canvas.dawn { display: block; width: 100%; aspect-ratio: 1000 / 400; background: #454a80; }
/* In a short window, the count's picture is cropped to leave room for its figures. */
.dawn-count canvas.dawn { max-height: max(9rem, 100dvh - 29rem); object-fit: cover; object-position: bottom; }
.listen { position: absolute; inset: 0.7rem 0.7rem auto auto; background: rgb(40 34 76 / 0.7); color: #fff8ea; }
.hero hgroup { position: absolute; inset: 0.8rem auto auto 1.4rem; text-shadow: 0 1px 8px #2a2550; }
.hero hgroup > * { margin: 0; color: #fff8ea; }
.hero h2 { font: italic 700 clamp(1.2rem, 4vw, 2.1rem) / 1.1 var(--font-heading); }
.scene .body { display: grid; grid-template-columns: minmax(0, 1fr); gap: 0.6rem; padding: 0.7rem 1.4rem 0; }
.scene [role="tabpanel"] { margin: 0; padding: 0; }
.scene footer { position: sticky; bottom: 0; z-index: 5; display: flex; align-items: center; justify-content: end; gap: 0.5rem 1rem; padding: 0.8rem 1.4rem; background: var(--sheet); }
.scene footer p { flex: 1 1 18rem; font-size: 0.9rem; }
.ledger :is(td, th) { height: auto; padding-block: 0.25rem; white-space: normal; }
.ledger tr > :last-child, .dawn-count tbody tr:last-child > * { font-weight: 700; }

.lead { margin-top: 0.3rem; font: 1.2rem / 1.35 var(--font-heading); }
.cycle { display: grid; grid-template-columns: repeat(auto-fit, minmax(13rem, 1fr)); gap: 0.6rem; margin: 0; padding: 0; list-style: none; }
.cycle li { margin: 0; padding: 0.6rem 0.8rem; border-radius: 8px; background: var(--secondary); font-size: 0.87rem; }
.cycle h3 { font-size: 1.05rem; }
.fine-print { display: grid; grid-template-columns: auto 1fr; gap: 0.5rem 1rem; margin-block: 0.5rem 1rem; font-size: 0.87rem; }
.fine-print > * { margin: 0; }

.ending { grid-column: 1 / -1; width: min(56rem, 100%); margin: 0 auto; border: 1px solid var(--rule); border-radius: 12px; background: var(--sheet); overflow: clip; }
.books .body { padding-top: 1.2rem; }
.books h2 { font-size: 1.5rem; }
.quilt { display: grid; grid-template-columns: repeat(auto-fill, minmax(9rem, 1fr)); gap: 0.6rem 1rem; }
.quilt figure { margin: 0; }
.quilt svg { display: block; width: 100%; }
.quilt figcaption { display: grid; margin: 0.15rem 0 0; color: var(--ink); font-size: 0.8rem; line-height: 1.25; text-align: center; }

/* Toasts go over the sky, where they hide no button. */
.toasts { --toasts-inset: 4.5rem auto auto max(1rem, 50% - 16rem); }

@media (max-width: 60rem) {
  .game { grid-template-columns: minmax(0, 1fr); padding-inline: 0.5rem; }
}

@media (max-width: 44rem) {
  .top { gap: 0.2rem; }
  .top h1 { font-size: 1.15rem; }
  .top nav button { padding-inline: 0.4rem; }
  .standing { order: 1; width: 100%; justify-content: space-between; gap: 0.5rem; }
  .standing > div { grid-template-columns: auto; }
  .forecast-label { inset: 0.25rem 0.25rem auto auto; padding: 0.2rem 0.4rem; font-size: min(0.85rem, 2.9vw); }
  .caption { min-height: 3.4rem; align-content: center; font-size: 0.78rem; }
  .hills { grid-template-columns: 1fr 1fr; }
  .hills article { padding: 0.5rem; }
  .game:has(.diary) .hills { display: none; }
  .dawn-count [role="tablist"] { display: grid; grid-template-columns: 1fr 1fr; gap: 0; }
  .dawn-count :is([role="tabpanel"], .takings, .ledger td, .ledger th) { line-height: 1.25; }
  .ledger :is(td, th) { padding-inline: 0.15rem; font-size: min(0.7rem, 2.9vw); }
  .ledger thead th { font-size: min(0.7rem, 2.6vw); }
  .hero hgroup { inset: 0.3rem auto auto 0.8rem; }
  .scene .body, .scene footer { padding-inline: 0.8rem; }
  .scene footer { flex-wrap: wrap; }
}

/* A narrower picture is a shorter one, which leaves room for the whole count on a small laptop. */
@media (max-height: 45rem) {
  dialog.scene { width: min(50rem, 100vw - 1rem); }
}

/* In high contrast, swatches keep the map's colors. The look exempts a pressed button from the
   theme, so the chosen tool has to ask for the theme's colors itself. */
@media (forced-colors: active) {
  .swatch { forced-color-adjust: none; }
  .tools [aria-pressed="true"] { border-color: Highlight; background: Highlight; box-shadow: none; }
  .tools [aria-pressed="true"], .tools [aria-pressed="true"] * { color: HighlightText; }
}
