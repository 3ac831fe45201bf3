.timeline {
  --mark-size: 1.3rem;
  --row-height: 1.45rem;
  position: relative;
  height: calc(var(--rows) * var(--row-height) + 1.3rem);
  margin-inline: 0.7rem;
}

.tick {
  position: absolute;
  inset-block: 0;
  display: flex;
  align-items: end;
  translate: -50%;
  background: linear-gradient(var(--border) 0 0) top / 1px calc(100% - 1.05rem) no-repeat;
  color: var(--muted-foreground);
  font-size: 0.68rem;
  white-space: nowrap;
}

.tick:first-child {
  background-image: linear-gradient(var(--ember) 0 0);
  background-size: 2px calc(100% - 1.05rem);
  color: var(--foreground);
  font-weight: 700;
}

.pin {
  position: absolute;
  top: calc(var(--row) * var(--row-height) + 0.15rem);
  display: flex;
  translate: -50%;
  border-radius: 50%;
  transition: left 1s linear, top 0.3s;
}

.pin.due { animation: beacon 1.6s ease-out infinite }

@keyframes beacon {
  from { box-shadow: 0 0 0 0 var(--ember) }
  to { box-shadow: 0 0 0 7px transparent }
}
