.scale, ul { --ruler-width: min(24rem, 28vw); --buttons-width: 4.5rem }

.scale {
  display: flex;
  justify-content: space-between;
  width: var(--ruler-width);
  margin: 0 calc(var(--buttons-width) + 1rem) -0.75rem auto;
  font-size: 0.72rem;
}

.scale span { display: flex; justify-content: center; width: 0; white-space: nowrap }
.scale span:last-child::after { content: "\a0min"; width: 0 }

ul { margin: 0; padding: 0; list-style: none }

li {
  display: grid;
  grid-template-columns: auto minmax(0, 1fr) var(--ruler-width) var(--buttons-width);
  align-items: center;
  gap: 0.5rem 1rem;
  margin: 0;
  padding: 0.6rem 0;
  border-top: 1px solid var(--border);
}

li p { margin: 0; font-size: 0.87rem }
.row-buttons { display: flex; justify-content: end }

.ruler {
  position: relative;
  height: 1.6rem;
  border-right: 1px solid var(--border);
  background:
    linear-gradient(var(--border) 0 0) center / 100% 1px no-repeat,
    linear-gradient(90deg, var(--border) 1px, transparent 0) 0 0 / calc(100% / 6);
}

.dot { position: absolute; top: 50%; width: 0.75rem; height: 0.75rem; translate: -50% -50%; border-radius: 50%; background: var(--rank) }

@media (max-width: 640px) {
  .scale, .ruler { display: none }
  li { grid-template-columns: auto minmax(0, 1fr) var(--buttons-width); column-gap: 0.6rem }
}
