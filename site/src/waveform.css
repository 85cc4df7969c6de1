.waveform { display: block; width: 100%; height: var(--wave-height, 3.5rem) }
path { fill: currentColor; stroke: currentColor; stroke-width: 1.2; stroke-linejoin: round; vector-effect: non-scaling-stroke }
