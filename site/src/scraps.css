.scraps { display: grid; gap: 0.7rem; align-content: start; grid-area: scraps }
.scraps:empty { display: none }

.scrap {
  position: relative;
  margin: 0;
  padding: 0.4rem 0.55rem 0.5rem;
  border: 1px solid var(--rule);
  background: #fffefa;
  box-shadow: 0 2px 4px #5a401822;
  rotate: -1deg;
  transition: background-color 0.2s;
}
.scrap:nth-child(even) { rotate: 1.2deg }
.kept { --verdict: var(--good); background: #edf5e4 }
.broken { --verdict: var(--bad); background: #fde9e3; border-color: var(--bad) }

figcaption { display: flex; flex-wrap: wrap; align-items: center; gap: 0 0.35rem; margin: 0 0 0.2rem; color: var(--ink) }
/* The portrait pins the scrap by its corner. */
figcaption :global(.portrait) { margin: -0.75rem 0 0 -0.9rem }
b { font-size: 0.85rem }
.verdict { display: flex; align-items: center; margin-left: auto; color: var(--verdict); font-size: 0.75rem }
q { display: block; font: italic 0.92rem / 1.2 var(--font-heading) }

/* Side by side, a scrap is wider than its column, and spreads under the calls next to it. */
@media (min-width: 62.5em) {
  .scraps { width: min(13vw, 11rem); margin-top: 0.7rem; justify-self: center }
}

@media (min-width: 62.5em) and (max-height: 899px) {
  .scraps { gap: 0.5rem; margin-top: 0.55rem }
  .scrap { padding: 0.2rem 0.45rem 0.3rem }
  figcaption { margin: 0; line-height: 1.2 }
  figcaption :global(.portrait) { width: 1.6rem; height: 1.6rem; margin-top: -0.55rem }
  q { font-size: 0.85rem; line-height: 1.1 }

  /* Only Wedding 6 has three in a column, and it has none in the column before. */
  .scraps:has(.scrap:nth-child(3)) { grid-template-columns: 1fr 1fr; column-gap: 0.8rem; width: min(26vw, 22rem); translate: -16% }
  .scrap:nth-child(3) { grid-column: 2 }
}
