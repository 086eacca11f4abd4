text { fill: #4d2f1d; font-size: 10px; letter-spacing: 2px; text-anchor: middle }

/* The hall sets --playing while there's dancing. */
@media (prefers-reduced-motion: no-preference) {
  .bow { animation: saw 0.225s infinite alternate ease-in-out var(--playing, paused) }
  .bellows { animation: squeeze 0.45s infinite alternate ease-in-out var(--playing, paused) }
}

@keyframes saw { to { translate: 3px 5px } }
@keyframes squeeze { to { scale: 0.7 1 } }
