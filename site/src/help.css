h2 { outline: none }
p, dd { color: var(--ink); font-size: 0.92rem; line-height: 1.45 }
dl { display: block; margin: 0 }
dt { margin-top: 0.8rem; color: var(--ink); font: italic 700 1.15rem var(--font-heading) }
dd { margin: 0 }
