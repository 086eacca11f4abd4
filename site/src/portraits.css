.portrait { flex: none; width: 1.9rem; height: 1.9rem }

.counter {
  display: inline-grid;
  flex: none;
  place-items: center;
  width: var(--counter, 1.5rem);
  height: var(--counter, 1.5rem);
  border-radius: 50%;
  box-shadow: inset 0 -2px #0003;
  color: white;
  font: 700 calc(var(--counter, 1.5rem) * 0.55) / 1 var(--font-heading);
}
