/* However many there are, they leave room for the queue. */
.maydays { position: sticky; top: 0; z-index: 6; max-height: 40dvh; overflow-y: auto }

.mayday {
  display: flex;
  align-items: center;
  gap: 0.25rem 1rem;
  padding: 0.6rem max(1.25rem, (100% - 1360px) / 2);
  border-bottom: 4px solid #ffd43b;
  background: #c4160c;
  color: #fff;
}

/* A drill has practice's color, so that it's never taken for a real one. */
.drill { background: #6d28d9 }

p { margin: 0 }
.who { display: flex; flex: 1; flex-wrap: wrap; align-items: center; gap: 0 0.9rem; min-width: 0; font-weight: 600 }
strong { display: flex; align-items: center; gap: 0.4rem; font-weight: 800; letter-spacing: 0.06em; text-transform: uppercase }
strong, .units { font-size: 1.6rem; line-height: 1.2 }
strong :global(svg) { width: 1em; height: 1em; animation: flash 1s infinite alternate }
.mayday :global(.mode) { background: #fff; color: var(--console) }
.age { font-size: 1.9rem; font-weight: 700; line-height: 1.1; white-space: nowrap }
button { flex: none; border-color: transparent; background: #fff; color: var(--console); font-weight: 600 }
button:focus-visible { outline-color: #fff }

@keyframes flash {
  to { opacity: 0.3 }
}

@media (max-width: 560px) {
  .mayday { display: grid; grid-template-columns: minmax(0, 1fr) auto; gap: 0.15rem 0.5rem; padding: 0.5rem 0.75rem }
  .who { grid-row: span 2; gap: 0.15rem 0.6rem }
  strong, .units { font-size: 1.25rem }
  .age { justify-self: end; font-size: 1.5rem }
}
