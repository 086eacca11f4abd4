.repertoire {
  display: grid;
  grid-area: figures;
  grid-template-columns: repeat(auto-fit, minmax(4.9rem, 1fr));
  gap: 0.7rem 0;
  padding: 0.7rem 0.3rem;
}

article { padding-inline: 0.4rem; text-align: center }
article .diagram { width: 100%; height: 5.6rem }
h3 { margin: 0.1rem 0; font-size: 1rem; line-height: 1.1 }
p { margin: 0; color: var(--faint); font-size: 0.72rem; line-height: 1.25 }

circle { fill: var(--ink) }
circle.still { fill: none; stroke: var(--faint); stroke-width: 0.05 }
marker path { fill: #b5342a }
polyline { fill: none; stroke: #b5342a; stroke-width: 0.07; marker-end: url(#arrowhead) }
.swap { marker-start: url(#arrowhead) }

@media (max-width: 599px) {
  .repertoire:has(article:nth-of-type(5)) { grid-template-columns: repeat(3, 1fr) }
}

@media (min-width: 62.5em) {
  article + article { border-left: 1px solid var(--rule) }
  /* A long hint needs most of this list's room. */
  .squeezed { padding-block: 0.35rem }
  .squeezed article { display: flex; align-items: center; justify-content: center; padding-inline: 0.1rem; text-align: left }
  .squeezed article .diagram { flex: 0 1 4rem; min-width: 0; height: 3.6rem }
  .squeezed h3 { width: min-content; font-size: 0.85rem }
  .squeezed p { display: none }
  /* A walk-through, which shows the figures too, takes this list's place. */
  .replaced { display: none }
}
