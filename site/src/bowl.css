.bowl {
  grid-area: side;
  display: flex;
  flex-direction: column;
  gap: clamp(0.5rem, 1.7dvh, 1rem);
  padding: 1.1rem;
  border-radius: var(--radius);
  background: var(--panel);
  overflow-y: auto;
}

.top-view { flex: none; align-self: center; width: min(100%, max(100dvh - 28rem, 10rem), 20rem); touch-action: manipulation }
.aiming { cursor: crosshair; touch-action: none }
.rim { fill: #cf9a5e }
.grain { fill: none; stroke: #3f2010; stroke-width: 2; stroke-dasharray: 150 14 60 9; opacity: 0.3 }
.target { fill: none; stroke: #e2481f; stroke-width: 4; stroke-dasharray: 9.5 10; stroke-linecap: round }
.dot { r: 2.5px; fill: #a87a2c; opacity: 0.4; transition: translate 150ms ease-out }
.dot.under { r: 4.5px; fill: #e2481f; opacity: 1 }

.readiness { display: grid; grid-template-columns: 1fr auto; align-items: baseline; gap: 0.4rem }
.readiness h2 { margin: 0; font: 600 1.35rem var(--font-heading) }
.readiness span, dd { color: var(--faded); font-variant-numeric: tabular-nums }
progress { grid-column: 1 / -1; width: 100%; background: var(--line) }

.last-blow { display: grid; gap: 0.5rem; color: var(--you); font-size: 0.85rem; --wave-height: clamp(2.5rem, 100dvh - 44rem, 10rem) }
.last-blow p { min-height: 2.9em; margin: 0; color: var(--faded) }
.last-blow em { color: var(--cream); font-family: var(--font-heading); font-weight: 700 }

dl { display: grid; gap: 0.3rem; margin: 0 }
.gauge { display: grid; grid-template-columns: 5.2rem 1fr }
dt { color: var(--cream) }
dd { display: grid; grid-template-columns: 1fr 2.7rem; align-items: center; margin: 0; text-align: end }
.track { height: 0.4rem; border-radius: 1rem; background: var(--line); overflow: hidden }
.track span { display: block; height: 100%; transition: width 120ms ease-out }

.finish { display: flex; align-items: center; justify-content: end; gap: 0.75rem; margin-top: auto }
.finish small { flex: 1; color: var(--faded); font-size: 0.75rem; line-height: 1.3 }
.finish button { flex: none; background: var(--line) }
