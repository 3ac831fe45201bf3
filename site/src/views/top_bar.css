.top {
  display: flex;
  flex-wrap: wrap;
  align-items: center;
  gap: 0.5rem 1.5rem;
  padding: 0.55rem max(1.25rem, (100% - 1360px) / 2);
  border-bottom: 1px solid var(--border);
  background: var(--console);
  color: var(--foreground);
}

h1 { display: flex; align-items: center; gap: 0.4rem; margin: 0; font-size: 1.2rem }
h1 :global(svg) { color: var(--ember); fill: color-mix(in oklab, var(--ember) 35%, transparent) }

.top :global([role="tablist"]) { margin: 0; border: 0; box-shadow: none }

.tools { display: flex; align-items: center; gap: 0.15rem; margin-inline-start: auto }

.due-count {
  margin-inline-start: 0.2rem;
  padding: 0.05rem 0.45rem;
  border-radius: 1rem;
  background: #cf2f26;
  color: #fff;
  font-size: 0.75rem;
  font-weight: 700;
}

.new-incident { border-color: transparent; background: var(--ember); color: #241002; font-weight: 600 }
.new-incident:hover { background: color-mix(in oklab, var(--ember) 85%, white) }

.speaker { display: flex }
.speaker:not([data-rung="0"]) { animation: pulse 0.8s }

@keyframes pulse {
  30% { scale: 1.4; color: var(--ember) }
}

@media (max-width: 760px) {
  .top { justify-content: space-between; gap: 0.25rem 0.5rem; padding: 0.55rem 0.75rem 0.2rem }
  .tools { flex: 1 0 50%; justify-content: end }
  .top :global([role="tablist"]) { order: 1; gap: 0.8rem }
  .new-incident { order: 2; padding-inline: 0.6rem }
  .new-incident :global(svg) { display: none }
}
