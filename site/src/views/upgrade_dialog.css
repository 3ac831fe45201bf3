section p { margin: 0.3rem 0 0 }
ul { --mark-size: 1.3rem; margin: 0.3rem 0 0; padding: 0; list-style: none }
li { display: flex; align-items: center; gap: 0.6rem; margin: 0; padding: 0.15rem 0 }
.title { flex: 1; min-width: 0 }
.digits { font-size: 0.85rem; white-space: nowrap }

.added .title { font-weight: 600 }
.added small { font-weight: 400 }
.kept { color: var(--muted-foreground) }
.kept :global(.kind-mark) { opacity: 0.45 }
