.listen-back { white-space: nowrap; border-color: var(--line); background: var(--line); color: var(--cream) }
.headphones { display: contents }

/* It's as high as the pads, so that nothing moves as it takes their place. */
.transport {
  grid-area: pads;
  display: grid;
  grid-template: "play place time choices" 1fr "play cut cut choices" auto / auto minmax(0, 1fr) auto auto;
  align-items: center;
  gap: 0 0.7rem;
  min-height: 4.25rem;
  padding: 0.5rem 0.7rem;
  border-radius: var(--radius);
  background: var(--panel);
}

.transport button { min-height: 2.75rem }
.play { grid-area: play; width: 6rem; font-weight: 700 }
input { grid-area: place; width: 100%; min-width: 0; height: 2.25rem; margin: 0; touch-action: none }
.time { grid-area: time; margin: 0; font-variant-numeric: tabular-nums }
.cut { grid-area: cut; margin: 0; color: var(--faded); font-size: 0.8rem; text-align: center }
.choices { grid-area: choices; display: flex; gap: 0.4rem }
.choices button { background: #452a1b; color: var(--cream) }
.save { min-width: 6.5rem }

@media (max-width: 76rem) {
  .transport { grid-template: "play place time" 1fr "cut cut cut" auto "choices choices choices" 1fr / auto minmax(0, 1fr) auto; row-gap: 0.2rem }
  .choices button { flex: 1; height: auto; padding-inline: 0.5rem; line-height: 1.2; white-space: normal }
}

@media (max-width: 52rem) {
  .transport { min-height: 9.25rem }
}

@media (max-width: 30rem) {
  .listen-back { padding-inline: 0.55rem; font-size: 0.85rem }
  .headphones { display: none }
}
