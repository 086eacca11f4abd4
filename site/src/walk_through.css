.footprints { flex: none; width: var(--heading); height: var(--heading); min-height: 0; padding: 0; border-radius: 50%; background: #e9dec4; color: #8c2723 }
.footprints:hover { background: var(--gold) }

#walk {
  --counter: min(1.5rem, 4.9vw);
  grid-area: figures;
  display: grid;
  grid-template: "title close" auto "so-far so-far" auto "figures figures" 1fr "actions actions" auto / minmax(0, 1fr) auto;
  gap: 0.35rem 0.5rem;
  min-height: 25rem;
  padding: 0.4rem 0.6rem 0.55rem;
  outline: none;
}
h2 { grid-area: title; align-self: center; margin: 0; font-size: 1.15rem; line-height: 1.1 }
h2 small { font: 0.85rem var(--font-sans) }
small { color: var(--faint); font-size: 0.68rem; line-height: 1.15; white-space: nowrap }
.close { grid-area: close }
.actions { grid-area: actions; display: flex; gap: 0.4rem }

#walk-so-far { grid-area: so-far; display: grid; gap: 0.35rem 1rem }
.steps { display: flex; gap: 0.15rem; min-height: calc(4 * var(--counter) + 3rem); margin: 0; padding: 0; list-style: none }
.steps li { display: grid; align-content: start; justify-items: center; gap: 1px; margin: 0; padding: 2px 0; width: calc(2 * var(--counter) + 0.65rem); border-radius: 6px }
.step:last-child { background: #fff3cf; box-shadow: inset 0 0 0 1px var(--gold) }
.step.failed { background: #fde3dc; box-shadow: inset 0 0 0 1px var(--bad) }
.failed .mark { color: var(--bad); font-weight: 700; letter-spacing: -0.02em }
.step b { font: 700 0.68rem / 1.1 var(--font-heading); letter-spacing: -0.02em }

.plan { display: grid; grid-template-columns: repeat(2, var(--counter)); grid-auto-rows: var(--counter); gap: 1px }
.spot { display: grid; border-radius: 50%; box-shadow: inset 0 0 0 1px #b5a27a }
.ringed { box-shadow: inset 0 0 0 2px var(--bad) }
.ringed :global(.counter) { scale: 0.74 }

.verdicts, .outcome { display: grid; align-content: start; gap: 0.25rem }
p { margin: 0; font-size: 0.88rem; line-height: 1.25 }
.set-aside { color: var(--faint); font-size: 0.78rem; line-height: 1.15 }
.in-the-way { display: flex; align-items: center; gap: 0.8rem }
.in-the-way > div { display: grid; justify-items: center; gap: 3px }
.memory { display: flex; align-items: center; gap: 0.4rem; padding: 0.1rem 0.4rem; border: 1px solid var(--bad); background: #fde9e3; font-size: 0.82rem; line-height: 1.1 }
.memory :global(.portrait) { width: 1.4rem; height: 1.4rem }
q { font: italic 0.88rem / 1.1 var(--font-heading) }
.failures, .failure { display: flex; flex-wrap: wrap; align-items: center; gap: 0.2rem 0.3rem; font-size: 0.82rem }
.failure { column-gap: 0.3rem; padding-left: 0.35rem; border: 1px solid var(--rule); border-radius: var(--radius) }
.failure button { min-height: 1.6rem; padding: 0 0.4rem; color: var(--bad) }

.figures { grid-area: figures; align-self: end; display: grid; grid-template-columns: repeat(3, 1fr); gap: 0.25rem }
.offer { display: flex; align-items: center; justify-content: start; gap: 0.1rem; min-height: 2.9rem; padding: 0 0.15rem; border: 1px solid #b5a27a; border-radius: 6px; background: #fffefa; text-align: left; white-space: normal }
.offer.failed { border-color: var(--bad); background: #fde3dc }
.offer:hover:enabled { background: #fff3cf }
.offer:disabled { opacity: 0.45 }
.offer :global(.diagram) { flex: none; width: 2.6rem; height: 2.5rem }
.offer span { display: grid }
.offer b { font: 700 0.82rem / 1 var(--font-heading) }
.crossed b { color: var(--faint); text-decoration: line-through 2px var(--bad) }

/* On a narrow screen, a clash takes the room of the figures that can't be added. */
@media (width < 62.5em) {
  #walk { width: 100%; max-width: 30rem; margin-inline: auto }
  .blocked { display: none }
}

@media (min-width: 62.5em) {
  #walk {
    --counter: min(1.4rem, 1.7vw);
    grid-template: "title actions close" auto "so-far so-far so-far" 1fr "figures figures figures" auto / 1fr auto auto;
    min-height: 0;
  }
  #walk-so-far { grid-template-columns: auto minmax(0, 1fr) }
  .figures { grid-template-columns: none; grid-auto-flow: column; grid-auto-columns: 1fr }
}
