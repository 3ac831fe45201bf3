@import "stet/look";

@palette { color: #2f6fde; gray: cool; buttons: ink }

/* A view's own styles are beside it in src/views. These are the frame, and what the views share. */
:root {
  --font-digits: ui-monospace, "SF Mono", "Cascadia Mono", Menlo, Consolas, "Liberation Mono", monospace;
  --console: #121826;
  --ember: #ff8a3d;
  --practice: #8b5cf6;
}

body { min-height: 100dvh; background: color-mix(in oklab, var(--sidebar) 95%, #3d5488); overflow-wrap: anywhere }

.rank-safety { --rank: var(--destructive) }
.rank-routine { --rank: var(--primary-text) }
.rank-courtesy { --rank: var(--muted-foreground) }

.masthead { position: sticky; top: 0; z-index: 5 }

main > [role="tabpanel"] { padding: 0 }
main > .alert { margin: 0 0 1rem }
main { max-width: calc(1360px + 2.5rem); margin-inline: auto; padding: 1rem 1.25rem 3rem }

.board {
  display: grid;
  grid-template-columns: minmax(0, 11fr) minmax(0, 10fr);
  align-items: start;
  gap: 1.25rem 1.5rem;
}

.panel { min-width: 0; padding: 1.25rem; border: 1px solid var(--border); border-radius: 12px; background: var(--card) }
.panel { --background: var(--card) }
.panel h2 { font-size: 1.35rem }
.panel hgroup > * { margin: 0 }
td.wraps { white-space: normal }

.incidents { display: grid; grid-template-columns: minmax(0, 1fr); gap: 0.5rem; outline: none }

.blank-slate {
  display: grid;
  place-content: center;
  justify-items: center;
  gap: 0.5rem;
  min-height: 14rem;
  padding: 1.5rem;
  border: 1px solid var(--border);
  border-radius: 12px;
  background: var(--card);
  text-align: center;
}

.blank-slate :is(h3, p) { margin: 0 }
.blank-slate .row { justify-content: center; margin-top: 0.5rem }

.eyebrow {
  margin: 0;
  color: var(--muted-foreground);
  font-size: 0.75rem;
  font-weight: 700;
  letter-spacing: 0.09em;
  text-transform: uppercase;
}

.multi-select .chip { font-family: var(--font-digits); font-weight: 700 }
.incident .multi-select:not(:focus-within) { border-color: var(--border) }
dialog.roomy { width: min(44rem, 100% - 1.5rem); max-width: none }
dialog.roomy table { width: 100%; min-width: 0 !important; table-layout: auto }
dialog.roomy td { height: auto; padding-block: 0.35rem; white-space: normal; overflow-wrap: break-word }
td.outcome { background: var(--selected); font-weight: 600 }

.field > label { line-height: 1.5 }
.field { display: grid; align-content: start; gap: 0.375rem }
.pair { display: grid; grid-template-columns: repeat(auto-fit, minmax(9rem, 1fr)); align-items: start; gap: 1rem }

.digits { font-family: var(--font-digits); font-variant-numeric: tabular-nums }

.kind-mark {
  display: inline-grid;
  flex: none;
  place-items: center;
  width: var(--mark-size, 1.75rem);
  height: var(--mark-size, 1.75rem);
  border-radius: 50%;
  background: var(--rank);
  color: var(--card);
}

.kind-mark svg { width: 58%; height: 58%; stroke-width: 2.4 }

.line-name { display: inline-flex; align-items: center; gap: 0.4em; font-family: var(--font-digits); font-weight: 700 }
.line-name svg { flex: none; width: 1em; height: 1em }

.mode {
  padding: 0.1rem 0.45rem;
  border-radius: 5px;
  font-size: 0.68rem;
  font-weight: 700;
  letter-spacing: 0.07em;
  text-transform: uppercase;
  white-space: nowrap;
}

.mode.live { background: #cf2f26; color: #fff }
.mode.practice {
  background: color-mix(in oklab, var(--practice) 20%, transparent);
  color: color-mix(in oklab, var(--practice) 55%, var(--foreground));
}

@media (max-width: 900px) {
  .board { grid-template-columns: minmax(0, 1fr) }
  main { padding-inline: 0.75rem }
}

/* On a phone the top bar scrolls away, and only a mayday's banner stays. */
@media (max-width: 760px) {
  .masthead { display: contents }
}

@media (prefers-reduced-motion: reduce) {
  * { animation: none !important; transition: none !important }
}
