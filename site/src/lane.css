.lane {
  grid-area: lane;
  display: grid;
  grid-template-columns: auto minmax(0, 1fr);
  gap: 0.3rem 0.7rem;
  padding: 0.55rem 0.9rem 0.6rem;
  border-radius: var(--radius);
  background: var(--panel);
  color: var(--faded);
  font-size: 0.8rem;
}

.tempo { grid-column: 1 / -1; display: flex; justify-content: space-between; margin: 0; font-variant-numeric: tabular-nums }
.rows { display: grid; grid-template-rows: 32px 32px; align-content: center; align-items: center; color: var(--cream) }
svg { width: 100%; height: 72px; mask-image: linear-gradient(to right, transparent, black 15%) }

.staff { stroke: var(--line); stroke-width: 2 }
.now { stroke: var(--cream); stroke-width: 2 }
.gap { fill: var(--ama); opacity: 0.14 }
.expected { fill: none; stroke-width: 2; stroke-dasharray: 4 3.85 }
.blow { stroke: var(--panel); stroke-width: 1.5 }
.planned { opacity: 0.5 }
.splash { fill: var(--water) }
.pinch { fill: var(--cream) }
.tap { stroke-width: 3; stroke-linecap: round }
