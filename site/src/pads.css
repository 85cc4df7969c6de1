.pads { grid-area: pads; display: grid; grid-template-columns: 2.2fr repeat(4, 1fr); gap: 0.6rem }

.pad {
  display: flex;
  flex-direction: column;
  align-items: center;
  justify-content: center;
  gap: 0.2rem;
  min-height: 4.25rem;
  border-radius: var(--radius);
  background: #452a1b;
  box-shadow: 0 4px 0 #120906;
  color: var(--cream);
  text-align: center;
  touch-action: none;
  user-select: none;
  -webkit-user-select: none;
  transition: box-shadow 60ms, filter 60ms;
}

.pad:hover { filter: brightness(1.1) }
.pad.down { box-shadow: inset 0 4px 0 rgb(18 9 6 / 0.4); filter: brightness(1.25) }
.pad.main { background: var(--you); color: var(--night); font-size: 1.3rem }

kbd { padding: 0 0.45rem; border: 0; background: rgb(0 0 0 / 0.16); box-shadow: none; color: inherit; font-size: 0.72rem }

@media (max-width: 52rem) {
  .pads { grid-template-columns: repeat(4, 1fr) }
  .pad { min-height: 3.4rem }
  .pad.main { grid-column: 1 / -1; min-height: 5.25rem }
}

@media (hover: none) {
  kbd { display: none }
}
