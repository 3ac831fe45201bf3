.library { display: grid; grid-template-columns: 16rem minmax(0, 1fr); align-items: start; gap: 1.25rem }

nav.panel { display: grid; grid-template-columns: minmax(0, 1fr); gap: 0.25rem; padding: 0.75rem }
.choice { display: flex; align-items: baseline; justify-content: space-between; gap: 0.5rem; padding: 0.6rem 0.7rem; border-radius: 8px; text-align: start }
.choice small { white-space: nowrap }
.choice:hover { background: var(--muted) }
.choice[aria-current="true"] { background: var(--selected); color: var(--primary-text) }
.choice + button:not(.choice) { margin-top: 0.5rem }

@media (max-width: 900px) {
  .library { grid-template-columns: minmax(0, 1fr) }
}
