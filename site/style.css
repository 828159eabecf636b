@import "stet/look";

@palette { color: #2b6490 }

:root {
  --font-heading: "Iowan Old Style", "Palatino Linotype", Palatino, Georgia, "Liberation Serif", serif;
  --radius: 6px;
  --ink: #3d3226;
  --faded-ink: #6b5c47;
  --paper: #f4ecd6;
  --rule: #d3c5a3;
  --river: #2b6490;
}

html, body, .desk {
  background: var(--paper);
  color: var(--ink);
}

/* The map is as large as it can be without the window having to scroll. */
.desk {
  display: grid;
  grid-template:
    "header main" auto
    "panel main" minmax(0, 1fr) / 19rem minmax(0, max(40rem, (100dvh - 8.5rem) * 1.5));
  justify-content: center;
  gap: 0.75rem 1.25rem;
  height: 100dvh;
  padding: 1rem 1.25rem;
}

.desk > header { grid-area: header }
.desk > header > p { color: var(--faded-ink); font: italic 1rem/1.3 var(--font-heading) }
h1 { font-size: 1.85rem; letter-spacing: 0 }

.files { display: flex; gap: 0.5rem; margin-top: 0.75rem }
.files > button { flex: auto }
.files > button:not(.primary), .damage button { background-color: #fbf7ea; border-color: var(--rule); color: var(--ink) }

.damage { flex-direction: column; margin-top: 0.75rem; border: 1px solid #b9822b; overflow-wrap: anywhere }

.question { width: 32rem; background: #fbf7ea; color: var(--ink) }
.question h2 { overflow-wrap: anywhere }

/* The box goes over the panel, and leaves the map in full view. */
.naming {
  inset: 9.5rem auto auto max(1rem, 50vw - (20.75rem + max(40rem, (100dvh - 8.5rem) * 1.5)) / 2);
  width: 19.5rem;
  margin: 0;
  padding: 0.75rem;
  border: 2px solid #d6217f;
  background: #fbf7ea;
  color: var(--ink);
}

.naming::backdrop { background: none; backdrop-filter: none }
.naming form { gap: 0.5rem }
.naming .segmented { flex-wrap: wrap; height: auto }
.naming .segmented button { padding-inline: 0.4rem }

main {
  grid-area: main;
  display: flex;
  flex-direction: column;
  gap: 0.75rem;
}

.toolbar, .tools, .history { display: flex; gap: 0.25rem }
.toolbar { flex-wrap: wrap; justify-content: space-between }
.tools button { color: var(--ink) }
.tools button[aria-pressed="true"] { background: var(--ink); color: var(--paper) }

#board {
  position: relative;
  flex: none;
  aspect-ratio: 3 / 2;
  background: #a9c8c8;
  box-shadow: 0 0 0 1px var(--ink), 0 6px 20px rgb(61 50 38 / 0.25);
  cursor: crosshair;
  /* One finger draws, and two zoom the page. */
  touch-action: pinch-zoom;
  user-select: none;
}

#board canvas { position: absolute; inset: 0; width: 100%; height: 100% }

/* This shows where the pen is, for someone who's drawing with the keys. */
.nib {
  display: none;
  position: absolute;
  width: 14px;
  height: 14px;
  translate: -50% -50%;
  border: 2px solid var(--ink);
  border-radius: 50%;
  outline: 2px solid white;
  pointer-events: none;
}

#board:focus-visible .nib { display: block }

.hint { font: italic 1.1rem/1.3 var(--font-heading); text-align: center }
.key-hint { display: none; margin-top: -0.75rem; color: var(--faded-ink); font-size: 0.8rem; text-align: center }
#board:focus-visible ~ .key-hint { display: block }

.desk > aside { grid-area: panel; overflow-y: auto; scrollbar-width: thin; font-size: 0.875rem }
aside section { padding: 0.75rem 2px; border-top: 1px solid var(--rule) }

.settings { display: grid; grid-template-columns: auto minmax(0, 1fr); align-items: center; gap: 0.5rem 0.75rem }
#title { background: #fbf7ea; border-color: var(--rule) }
.settings > label, .settings > span { color: var(--faded-ink); font: inherit }
.segmented { width: 100%; background: #e6dbbd }
.segmented button { flex: 1; color: var(--ink) }

.trip header { display: flex; align-items: center; justify-content: space-between; height: 1.5rem; margin-bottom: 0.25rem }
.trip h2, .my-names h2 { font: 600 1.2rem var(--font-heading); letter-spacing: 0 }
.trip > svg { width: 100%; max-width: 26rem }
.trip polygon { fill: #dfd0a8 }
.trip polyline { fill: none; stroke: #c8321e; stroke-width: 2; stroke-linejoin: round }
.trip circle { fill: #1c7fe0; stroke: white; stroke-width: 1.5 }
.trip p { display: inline; margin-right: 0.3em; line-height: 1.4 }

.my-names ul { max-height: 15rem; margin: 0; padding: 0; overflow-y: auto; scrollbar-width: thin; list-style: none }
.my-names li { display: flex; align-items: center; margin: 0; padding: 0.2rem 2px 0.2rem 0 }
.my-names li > div { flex: 1; min-width: 0; overflow-wrap: anywhere }
.my-names b { white-space: pre-wrap }
.my-names small { display: block; color: var(--faded-ink) }
.my-names .no-room { color: #a3401e; font-weight: 600 }

.figures { display: flex; justify-content: space-between; margin: 0 0 0.5rem }
.figures dt { color: var(--faded-ink); font-size: 0.75rem }
.figures dd { margin: 0; font: 600 1.1rem var(--font-heading) }

.rivers { margin-inline: 0 }
aside table { --row-background: var(--paper) }
aside :is(th, td) { height: auto; padding: 0.2rem 0.35rem; border-color: #e6dbbd; background: none }
.swatch { display: inline-block; width: 0.75em; height: 0.75em; margin-right: 0.5em; border-radius: 50% }

@media (max-width: 56rem) {
  .desk {
    grid-template: "header" "main" "panel" / minmax(0, 1fr);
    height: auto;
    padding: 0.75rem;
  }

  .tools { flex: 1; gap: 0 }
  .tools button { flex: 1; flex-direction: column; gap: 0.15rem; height: auto; padding: 0.4rem 0.2rem; font-size: 0.72rem }
  .history { gap: 0 }
  .naming { inset: 0.25rem 0 auto; margin-inline: auto }
}
