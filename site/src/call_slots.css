.call { --tone: var(--faint); display: grid; grid-template-columns: 3.4rem 1fr 4.4rem; align-items: center; gap: 0.3rem }
.proved { --tone: var(--good); --wash: #e4efd6 }
.at-odds { --tone: var(--bad); --wash: #fde3dc }

.standing { display: grid; color: var(--tone); font-size: 0.72rem; line-height: 1.2; text-align: center }

.slot {
  display: flex;
  flex-wrap: wrap;
  align-items: center;
  justify-content: center;
  gap: 0 0.5rem;
  min-height: 3.2rem;
  padding: 0.25rem 0.1rem;
  border: 1.5px dashed var(--tone);
  border-radius: 8px;
  background: var(--wash, none);
  text-align: center;
}
.slot:has(strong) { border-style: solid }
.on-floor .slot { box-shadow: 0 0 0 4px var(--gold) }
.slot:hover { background: #fff3cf }
.slot :global(.diagram), .pick :global(.diagram) { width: 3.6rem; height: 2.9rem }
strong { font: 700 0.85rem / 1.1 var(--font-heading) }
.option { font: italic 0.82rem / 1.15 var(--font-heading) }
.crossed { opacity: 0.55; text-decoration: line-through 2px var(--bad) }

.carries { display: flex; justify-content: center; gap: 0.15rem }
.carries button { rotate: 90deg }

.choice { display: flex; align-items: center; border-radius: 6px }
.choice:has(.pick:hover), .chosen { background: #fff3cf }
.pick { display: flex; flex: 1; align-items: center; justify-content: start; gap: 0.7rem; padding: 0.25rem; font: 700 1rem var(--font-heading) }

@media (min-width: 62.5em) {
  .call { grid-template: 2rem auto 2rem / minmax(0, 1fr); margin-inline: 0.35rem }
  .standing { align-self: end }
  .slot { flex-flow: column; min-height: 6.3rem }
  .slot :global(.diagram) { width: 100%; height: 3.6rem; margin-bottom: 0.25rem }
  strong, .option { font-size: min(0.85rem, 1.2vw) }
  /* A touch screen's buttons are larger, and two may not fit between the columns. */
  .carries button { flex: 0 1 auto; min-width: 0; rotate: none }
}
