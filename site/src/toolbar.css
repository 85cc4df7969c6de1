.toolbar { display: flex; flex: none; align-items: center; gap: 0.5rem }

.segmented, .toolbar > button { background: var(--panel); border-color: var(--line) }
button { color: var(--faded) }
button:hover, .icon[aria-pressed="true"] { color: var(--cream) }
.segmented [aria-pressed="true"] { background: var(--you); color: var(--night) }
.toolbar > .second[aria-pressed="true"] { background: var(--kofi); color: var(--night) }

@media (max-width: 30rem) {
  .toolbar { width: 100%; gap: 0.35rem }
  .segmented { flex: 1 }
  .segmented button { flex: 1 1 auto; padding-inline: 0.4rem }

  /* The words are left for a screen reader. */
  .second span { position: absolute; clip-path: inset(50%); width: 1px; overflow: hidden }
}
