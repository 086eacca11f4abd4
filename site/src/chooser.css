section { margin-top: 0.9rem }
h3, p { margin: 0 }
h3 { font-size: 1.15rem }
p { color: var(--faint); font-size: 0.85rem }

.dances { display: grid; grid-template-columns: repeat(6, 1fr); gap: 0.25rem; margin-top: 0.4rem }
.ticket {
  display: grid;
  place-items: center;
  height: 2.4rem;
  padding: 0;
  border: 1px solid #b5a27a;
  border-radius: 6px;
  background: #fffefa;
  font: 700 1rem var(--font-heading);
}
.ticket:hover { background: #fff3cf }
.ticket.solved { border-color: var(--good); background: var(--good); color: white }
.ticket[aria-current] { box-shadow: 0 0 0 3px var(--gold) }

@media (min-width: 600px) {
  .dances { grid-template-columns: repeat(12, 1fr) }
}
