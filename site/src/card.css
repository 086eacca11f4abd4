.lost-card { grid-area: card; padding: 0.5rem 1rem 1.2rem }

header {
  display: flex;
  flex-wrap: wrap;
  align-items: center;
  gap: 0 1rem;
  margin-bottom: 0.7rem;
  padding-bottom: 0.3rem;
  border-bottom: 3px double #c9705f;
}
h2 { margin: 0; font-size: 1.45rem; font-style: italic }
.tools { display: flex; flex-wrap: wrap; margin-left: auto }

/* On a narrow screen the dance runs down the page, with each column's memories beside it. */
.timeline { --cell: 44px; --heading: 32px; display: grid; gap: 0.6rem; max-width: 28rem; margin-inline: auto }
.moment { display: grid; grid-template: "rows column . scraps" / 2.8rem auto 0.8rem minmax(0, 1fr) }

/* On a wide one, columns and calls take turns along one row, and the memories have the row below. */
@media (min-width: 62.5em) {
  .timeline {
    --cell: clamp(2.125rem, 3.2vw, 44px);
    --heading: 1.5rem;
    grid-template-rows: auto auto;
    grid-auto-flow: column;
    grid-auto-columns: auto minmax(0, 7.2rem);
    align-items: start;
    justify-content: space-between;
    gap: 0;
    max-width: none;
  }
  .moment { grid-row: span 2; grid-template: "rows column" ". scraps" / auto calc(2 * var(--cell) + 2px); grid-template-rows: subgrid }
  .moment:not(:first-child) :global(.row-names) { display: none }
}

/* In a short window the card is packed tighter, to keep the memories in sight. */
@media (min-width: 62.5em) and (max-height: 899px) {
  .lost-card { padding-top: 0.2rem }
  header { margin-bottom: 0.3rem; padding-bottom: 0.1rem }
  .timeline { --cell: clamp(2.125rem, 2.9vw, 44px) }
}
