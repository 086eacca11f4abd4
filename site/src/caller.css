.caller { --speech: 32dvh; grid-area: caller; display: grid; gap: 0.6rem 1rem; padding: 0.7rem 1rem }
.solved { background: linear-gradient(100deg, #fbe7ad, var(--paper)) }

.likeness { display: none; width: 5rem }
.speech { max-height: var(--speech); overflow-y: auto; scroll-padding-bottom: 1.1rem }
h2 { margin: 0; font-size: 1.35rem; line-height: 1.2; text-wrap: wrap }
h2:has(+ ul li + li) { font-size: 1.05rem }
p, ul { margin: 0.3rem 0 0; font-size: 0.92rem; line-height: 1.35 }
ul { padding: 0; list-style: none }
ul:has(li + li) { padding-left: 1.1rem; font-size: 0.82rem; list-style: disc }
li { margin: 0 }
li button { font-size: inherit; font-weight: 700; line-height: inherit; white-space: nowrap }

/* The sign sticks to the bottom of the speech, and the last line covers it once that's in sight. */
.more, .last-line { height: 1.1rem; background: var(--paper) }
.more { position: sticky; bottom: 0; display: flex; align-items: center; justify-content: center; color: var(--bad); font-size: 0.75rem; font-weight: 700 }
.last-line { position: relative; margin-top: -1.1rem }
.speech:has(.more) { margin-bottom: -0.45rem }

.replies { display: flex; gap: 0.3rem; outline: none }

/* On a narrow screen, a hint follows the player down the card. */
@media (width < 62.5em) {
  .hinting { position: sticky; top: 0; z-index: 1 }
  /* A long one may take all but the room for a column of the card. */
  .lengthy, .lengthy ~ :global(*) { --speech: max(32dvh, min(100dvh - 22rem, 24rem)) }
  /* Whatever gets the focus is scrolled clear of the hint at its tallest. */
  .hinting ~ :global(*) :global(button) { scroll-margin-top: calc(var(--speech, 32dvh) + 4.5rem) }
}

@media (min-width: 62.5em) {
  .caller { grid-template-columns: auto 1fr auto; align-items: center }
  .likeness { display: block }
  .replies { flex-direction: column; min-width: 7.5rem }

  /* The caller makes do with the height of the hall, so that the memories stay in sight. */
  .lengthy, .crowded { grid-template-columns: 1fr auto; padding-block: 0.5rem }
  .lengthy .likeness, .crowded .likeness { display: none }
  .crowded { --speech: 8.3rem }
}
