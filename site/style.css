@import "stet/look";

@palette { color: #a5322a; gray: warm }

:root {
  --font-heading: "Iowan Old Style", "Palatino Linotype", Palatino, Georgia, "Liberation Serif", serif;
  --night: #14282c;
  --paper: #f8f1df;
  --ink: #2b2420;
  --faint: #6b5f4c;
  --rule: #d9cba8;
  --gold: #eebb4d;
  --good: #2a6b3a;
  --bad: #b3261e;
}

/* The backdrop is a dark tartan, woven from the same stripes across and down. */
body {
  --sett: #0000 0 36px, #2c5a4c33 36px 84px, #0000 84px 100px, #b5342a22 100px 103px, #0000 103px 120px;
  background:
    repeating-linear-gradient(0deg, var(--sett)),
    repeating-linear-gradient(90deg, var(--sett)),
    var(--night);
}

.page { max-width: 84rem; min-height: 100dvh; margin: auto; padding: 0 clamp(0.5rem, 1.6vw, 1.5rem) 1.5rem; background: none }

.masthead { display: flex; flex-wrap: wrap; align-items: center; gap: 0.4rem 0.6rem; padding: 0.7rem 0 }
.masthead h1 { margin: 0 auto 0 0; color: var(--paper); font-size: 1.75rem }
.masthead .alert { margin: 0; padding-block: 0.25rem }
.masthead button { background: #ffffff1c; color: var(--paper) }
.masthead button:hover { background: #fff3 }

main { display: flex; flex-direction: column; gap: 0.75rem }

/* The wide layout is chosen in ems, here and in every part, since larger text needs more room. */
@media (min-width: 62.5em) {
  main { display: grid; grid-template: "hall figures" auto "hall caller" 1fr "card card" auto / clamp(21rem, 44dvh, 27rem) minmax(0, 1fr) }
}

h1, h2, h3 { font-family: var(--font-heading) }

.paper { border-radius: 8px; background: var(--paper); box-shadow: 0 4px 14px #0007; color: var(--ink) }
dialog.paper { width: 38rem }
dialog h2 { font-size: 1.6rem }

/* The faces in a menu would touch at their usual size. */
[role="menuitem"] .portrait { scale: 0.85 }

.hinted { border-radius: 4px; outline: 3px solid var(--gold); outline-offset: 2px }
