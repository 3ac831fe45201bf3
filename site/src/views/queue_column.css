.queue { --gap: 1.25rem }
section { display: grid; grid-template-columns: minmax(0, 1fr); gap: 0.5rem; outline: none }

.all-clear {
  display: grid;
  place-content: center;
  justify-items: center;
  gap: 0.25rem;
  min-height: 14rem;
  padding: 1.5rem;
  border-radius: 12px;
  background: var(--console);
  color: var(--foreground);
  text-align: center;
}

.all-clear p { margin: 0 }
.verdict { display: flex; align-items: center; gap: 0.5rem; color: var(--success); font-size: 1.2rem; font-weight: 600 }
.until { font-size: 4rem; font-weight: 700; line-height: 1.15 }

ol {
  margin: 0;
  padding: 0;
  border: 1px solid var(--border);
  border-radius: 12px;
  background: var(--card);
  list-style: none;
}

li { display: flex; align-items: center; gap: 0.75rem; margin: 0; padding: 0.45rem 1rem }
li + li { border-top: 1px solid var(--border) }
li :global(.line-name) { color: var(--muted-foreground); font-size: 0.8rem; font-weight: 400 }
.what { flex: 1; min-width: 0 }
.when { min-width: 4.6rem; text-align: end; white-space: nowrap }
#held ol { border-style: dashed; background: none }
#held .when { color: var(--warning) }
.more { margin: 0; font-size: 0.85rem }

@media (max-width: 560px) {
  .what > * { display: block }
}
