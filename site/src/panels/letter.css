.letter {
  display: inline-grid;
  flex: none;
  place-items: center;
  min-width: 1.25rem;
  height: 1.25rem;
  border-radius: 1rem;
  background: var(--role);
  color: var(--paper);
  font-size: 0.75rem;
  font-weight: 700;
  line-height: 1;
}
