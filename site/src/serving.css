.serve { position: absolute; top: 0.8rem; right: 0.8rem }
.serve button { height: auto; padding: 0.7rem 1.2rem; box-shadow: 0 0 0 5px rgb(242 178 62 / 0.3); font-size: 1.05rem; font-weight: 700 }

.serving { width: min(36rem, 100vw - 1.5rem); max-width: none; border-color: var(--line); background: var(--panel); color: var(--cream); text-align: center }

/* Only the story scrolls, so the choices are always in sight. Its padding is for a focus ring. */
.serving[open] { display: flex; flex-direction: column }
.story { margin: -4px; padding: 4px; overflow-y: auto }

h2 { margin: 0; font: 600 1.8rem var(--font-heading) }
h2 span { color: var(--you); font-style: italic; font-weight: 400 }
.tally { margin: 0.4rem 0 1.2rem; color: var(--faded) }

.keepsakes { display: grid; grid-template-columns: repeat(6, 1fr); gap: 0.4rem }
.keepsakes button { display: block; min-width: 0; padding: 0.5rem 0.35rem; border-radius: 8px; background: var(--night); color: var(--you); text-align: center }
.keepsakes button:hover { background: var(--line) }
.keepsakes button.playing { background: var(--you); color: var(--night) }
em { font: italic 700 1rem var(--font-heading) }

footer { display: flex; flex-wrap: wrap; justify-content: center; gap: 0.5rem }
footer button:not(.primary) { background: var(--line) }

.soup-bowl { display: block; width: min(17rem, 34dvh); margin: 0 auto 1rem }
.soup-bowl path { stroke-linecap: round; stroke-linejoin: round }
.clay { fill: #120b09 }
.lip { fill: #4b3a35 }
.soup { fill: #d4471c }
.oil { fill: none; stroke: #f58b33; stroke-width: 4 }
.meat { fill: #6e3519; stroke: #6e3519; stroke-width: 8 }
.garden-egg { fill: #f2dc9c }
.pepper { fill: none; stroke: #5f9b34; stroke-width: 8 }
.steam { fill: none; stroke: var(--cream); stroke-width: 4; opacity: 0.25 }

@media (max-width: 30rem) {
  .serve { top: 0.5rem; right: 0.5rem }
  .serve button { padding: 0.3rem 0.6rem; font-size: 0.9rem }
  h2 { font-size: 1.45rem }
  .keepsakes { grid-template-columns: repeat(3, 1fr); --wave-height: 2.5rem }
}

@media (max-height: 30rem) {
  .serving { padding: 0.75rem }
  .soup-bowl { width: 24dvh; margin-bottom: 0.25rem }
  h2 { font-size: 1.3rem }
  .tally { margin: 0.1rem 0 0.5rem }
  .keepsakes { --wave-height: 2rem }
  footer { gap: 0.3rem; margin-top: 0.75rem }
  footer button { padding-inline: 0.35rem }
}
