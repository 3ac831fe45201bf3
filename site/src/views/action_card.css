.action {
  overflow: hidden;
  border: 1px solid var(--border);
  border-inline-start: 5px solid var(--rank);
  border-radius: 12px;
  background: var(--card);
  color: var(--foreground);
}

.action.next {
  background: var(--console);
  box-shadow: 0 14px 30px -18px rgb(10 14 25 / 0.7);
}

header {
  display: flex;
  flex-wrap: wrap;
  align-items: center;
  gap: 0.25rem 0.75rem;
  padding: 0.5rem 1rem;
}

header :global(.mode) { margin-inline-start: auto }
h3 { display: flex; min-width: 0; margin: 0; font-size: 1rem }
.next header { padding-block: 0.75rem }
.next h3 { font-size: 1.7rem }

ol { margin: 0; padding: 0; list-style: none }

.call {
  display: grid;
  grid-template-columns: auto minmax(0, 1fr) auto;
  align-items: center;
  gap: 0 0.75rem;
  margin: 0;
  padding: 0.7rem 1rem;
  border-top: 1px solid var(--border);
  animation: arrive 0.3s ease-out;
}

.call.first { background: color-mix(in oklab, var(--rank) 9%, transparent) }
.call p { margin: 0 }

.what { display: flex; flex-wrap: wrap; align-items: baseline; gap: 0 0.6rem }
.lateness { font-size: 0.85rem; color: var(--muted-foreground) }
.lateness.late { color: var(--warning) }

.outcomes { display: flex; grid-area: 1 / 3 / span 2; align-self: start; gap: 0.5rem }
.finish { min-width: 5.5rem }
.script { grid-column: 2 }
.next .script { font-size: 1.05rem }
.first .script { margin-top: 0.15rem; font-size: 1.3rem; line-height: 1.3 }

.roll {
  display: flex;
  flex-wrap: wrap;
  grid-column: 2 / -1;
  align-items: center;
  gap: 0.5rem;
  margin-top: 0.7rem;
}

.unit {
  min-height: 2.6rem;
  max-width: 100%;
  border: 1px solid var(--input);
  font: 700 1rem var(--font-digits);
}

.unit[aria-pressed="true"] {
  border-color: var(--success-mark);
  background: var(--success-soft);
  color: var(--success);
}

kbd {
  min-width: 0;
  height: auto;
  padding: 0 0.25rem;
  border: 1px solid currentColor;
  background: none;
  box-shadow: none;
  color: inherit;
  font: 400 0.65rem / 1.4 var(--font-digits);
  opacity: 0.6;
}

.tally { color: var(--muted-foreground) }

@keyframes arrive {
  from { opacity: 0.2 }
}

@media (max-width: 560px) {
  kbd { display: none }
  header .muted { order: 1; flex-basis: 100% }
  .outcomes { grid-area: auto / 2 / auto / -1; order: 1; margin-top: 0.6rem }
  .outcomes button { flex: 1 }
  .first .script { font-size: 1.15rem }
}
