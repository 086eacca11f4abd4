#hall {
  grid-area: hall;
  display: grid;
  grid-template-rows: 1fr auto;
  width: 100%;
  max-width: 30rem;
  margin-inline: auto;
  overflow: hidden;
  border-radius: 8px;
  background: #33200f;
  box-shadow: 0 4px 14px #0007;
  color: var(--paper);
}
/* If what's beside the hall is taller, the floor is longer. */
svg { display: block; width: 100%; height: 100% }

footer { display: flex; align-items: center; justify-content: space-between; gap: 0.5rem; min-height: 2.7rem; padding: 0.3rem 0.7rem }
.caption { flex: none; font: italic 700 1.1rem var(--font-heading) }
.dancing .caption { color: var(--gold) }
.controls { display: flex; flex-wrap: wrap; justify-content: end; gap: 0.3rem; outline: none }
small { color: #dcc9a5 }
button { background: var(--gold); color: var(--ink) }

text { font: 700 12px var(--font-heading); text-anchor: middle }
.initial { fill: white; font-size: 11px }
.name { fill: #3a220f; font-size: 14px; transition: opacity 0.4s }
.banner rect { fill: var(--paper); stroke: var(--ink); stroke-dasharray: 6 4 }
.banner text { fill: var(--ink); font-size: 18px; font-style: italic }
.leg, .arms { fill: none; stroke-width: 3.5; stroke-linecap: round; stroke-linejoin: round }
.leg { stroke: #3a2a20 }
.arms { transform-origin: 0 -31px; transition: scale 0.3s }

.dancing { --playing: running }
.dancing .name, .walking .name { opacity: 0 }
.dancing .arms { scale: 1 -1 }

@media (prefers-reduced-motion: no-preference) {
  .dancing .body { animation: hop 0.225s infinite alternate ease-out }
  .dancing .leg { animation: hop 0.45s infinite alternate }
  .dancing .second { animation-direction: alternate-reverse }
}

@keyframes hop { to { translate: 0 -4px } }
