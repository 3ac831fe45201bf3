.incident {
  display: grid;
  grid-template-columns: minmax(0, 1fr);
  gap: 0.6rem;
  padding: 0.8rem 1rem 0.5rem;
  border: 1px solid var(--border);
  border-radius: 12px;
  background: var(--card);
}

header { display: flex; align-items: start; gap: 0.75rem }
header > div { flex: 1; min-width: 0 }
h3 { margin: 0; font-size: 1.1rem }

.facts { display: flex; flex-wrap: wrap; align-items: center; gap: 0.1rem 0.7rem; margin: 0.2rem 0 0; font-size: 0.85rem }
.elapsed { margin: 0; font-size: 1.9rem; font-weight: 700; line-height: 1.1; white-space: nowrap }

footer { display: flex; flex-wrap: wrap; justify-content: space-between; gap: 0.25rem; margin-inline: -0.4rem }
.steps-toggle { color: var(--muted-foreground) }
.steps-toggle[aria-expanded="true"] :global(svg) { rotate: 90deg }

.steps { --mark-size: 1.4rem; margin: 0.25rem 0 0; padding: 0; list-style: none }
.steps li { display: flex; align-items: center; gap: 0.6rem; margin: 0; padding: 0.15rem 0 }
.steps .title { display: flex; flex: 1; flex-wrap: wrap; align-items: baseline; gap: 0 0.5rem; min-width: 0 }
.steps .digits { font-size: 0.85rem; white-space: nowrap }
.finished { color: var(--muted-foreground) }
.finished :global(.kind-mark) { opacity: 0.4 }
