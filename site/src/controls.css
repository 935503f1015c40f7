.pads { display: flex; gap: 0.5rem }
.pads > span { flex: 1 }

button {
  display: grid;
  place-items: center;
  align-content: center;
  gap: 0.25rem;
  width: 6.4em;
  min-width: 0;
  flex-shrink: 1;
  height: 5em;
  padding: 0;
  border: 1px solid var(--track);
  border-radius: 0.9rem;
  background: var(--glass);
  color: inherit;
  font-size: 0.9em;
  touch-action: none;
  user-select: none;
  -webkit-user-select: none;
}

button :global(svg) { width: 1.4rem; height: 1.4rem }
button.held { background: var(--water); color: var(--night) }
