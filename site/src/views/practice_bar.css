.practice-bar {
  display: flex;
  flex-wrap: wrap;
  align-items: center;
  gap: 0.5rem;
  margin-bottom: 1rem;
  padding: 0.45rem 0.75rem;
  border: 1px solid color-mix(in oklab, var(--practice) 35%, transparent);
  border-radius: 12px;
  background: color-mix(in oklab, var(--practice) 9%, var(--card));
}

p { display: flex; flex: 1 1 18rem; align-items: center; gap: 0.6rem; margin: 0 }

.ghost { gap: 0.3em }

@media (max-width: 560px) {
  .practice-bar { column-gap: 0.35rem }
  button :global(svg) { display: none }
}
