@import "stet/look";

@palette { color: #f2b23e; gray: warm }

/* Each file of views has its own sheet beside it. This one has the colors and the frame. */
:root {
  --night: #1d110c;
  --panel: #2b1a12;
  --line: #4a2f20;
  --cream: #fbf0d9;
  --faded: #c9ad8f;
  --you: #f2b23e;
  --ama: #4cc3ae;
  --kofi: #f2775a;
  --water: #7cc6f2;
  --radius: 12px;
  --font-heading: "Iowan Old Style", "Palatino Linotype", Palatino, Georgia, serif;
}

:root, body, .page { background: var(--night) }

.page {
  display: grid;
  grid-template:
    "header header" auto
    "stage side" minmax(15rem, 1fr)
    "lane side" auto
    "pads side" auto / minmax(0, 1fr) clamp(16rem, 24vw, 21rem);
  gap: 0.75rem 1rem;
  max-width: 92rem;
  height: 100dvh;
  min-height: 36rem;
  max-height: 62rem;
  margin: auto;
  padding: 0.9rem 1.25rem 1.1rem;
  color: var(--cream);
}

.no-ring :focus-visible { outline: none }

.page > header {
  grid-area: header;
  display: flex;
  align-items: center;
  gap: 0.6rem 0.5rem;
}

hgroup { flex: 1; display: flex; flex-flow: row wrap; align-items: baseline; gap: 0 1rem; margin: 0 }
hgroup p { margin: 0; color: var(--faded); font-size: 0.85rem }
h1 { margin: 0; font-size: clamp(1.35rem, 2.4vw, 1.9rem); font-weight: 600 }
h1 em { color: var(--you); font-weight: 400 }

.stage {
  grid-area: stage;
  position: relative;
  display: grid;
  grid-template: minmax(0, 1fr) auto / minmax(0, 1fr);
  border-radius: var(--radius);
  background: var(--panel);
  overflow: hidden;
}

.advice {
  display: grid;
  place-items: center;
  max-width: none;
  min-height: 2.6rem;
  margin: 0;
  padding: 0.3rem 1rem;
  font: italic 1.1rem / 1.25 var(--font-heading);
  text-align: center;
}

@media (max-width: 52rem) {
  .page > header { display: grid; grid-template-columns: 1fr auto }
  .page > header > :last-child { grid-column: 1 / -1 }
  .stage { height: min(96vw, 100svh - 26.5rem); min-height: 15rem }
  .advice { min-height: 3.2rem; font-size: 1rem }

  .page {
    grid-template: "header" "stage" "lane" "pads" "side" / minmax(0, 1fr);
    height: auto;
    max-height: none;
    padding: 0.75rem;
  }
}

/* The title shrinks to leave room for Listen back, since a second line would push the pads down. */
@media (max-width: 24rem) {
  h1 { font-size: 5.6vw }
  hgroup p { font-size: 3.5vw }
}
