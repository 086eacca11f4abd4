.caller { grid-area: caller; display: grid; gap: 0.6rem 1rem; padding: 0.7rem 1rem }
.solved { background: linear-gradient(100deg, #fbe7ad, var(--paper)) }

.likeness { display: none; width: 5rem }
.speech { max-height: 32dvh; overflow-y: auto }
h2 { margin: 0; font-size: 1.35rem; line-height: 1.2; text-wrap: wrap }
h2:has(+ ul li + li) { font-size: 1.05rem }
p, ul { margin: 0.3rem 0 0; font-size: 0.92rem; line-height: 1.35 }
ul { padding: 0; list-style: none }
ul:has(li + li) { padding-left: 1.1rem; font-size: 0.82rem; list-style: disc }
li { margin: 0 }
.replies { display: flex; gap: 0.3rem; outline: none }

/* On a narrow screen, a hint follows the player down the card. */
@media (max-width: 999.9px) {
  .hinting { position: sticky; top: 0; z-index: 1 }
  /* Whatever gets the focus is scrolled clear of the hint at its tallest. */
  .hinting ~ :global(*) :global(button) { scroll-margin-top: calc(32dvh + 4.5rem) }
}

@media (min-width: 1000px) {
  .caller { grid-template-columns: auto 1fr auto; align-items: center }
  .likeness { display: block }
  .replies { flex-direction: column; min-width: 7.5rem }
}
