.column, .row-names { display: grid; grid-auto-rows: var(--cell); gap: 2px; align-items: center }
.column {
  --counter: calc(var(--cell) - 8px);
  grid-area: column;
  grid-template: var(--heading) 0.9rem / repeat(2, var(--cell));
  text-align: center;
}
.row-names { grid-area: rows; padding: calc(var(--heading) + 0.9rem + 4px) 0.5rem 0 0; text-align: right }

.heading { display: flex; grid-column: span 2; align-items: center; justify-content: center; gap: 0.2rem; margin-inline: -0.5rem }
h3 { margin: 0; font-size: 1.05rem; white-space: nowrap }
small { color: var(--faint); font-size: 0.68rem }

.cell {
  display: grid;
  place-items: center;
  width: var(--cell);
  height: var(--cell);
  min-height: 0;
  padding: 0;
  border: 1px solid #b5a27a;
  border-radius: 6px;
  background: #fffefa;
}
.cell:not(.given):hover, .open { border-color: var(--ink); background: #fff3cf }
.given { border-color: transparent; background: #e9dec4; cursor: default }
.traced { box-shadow: 0 0 0 2px var(--ink) }
.placed { color: var(--faint); text-decoration: line-through }
