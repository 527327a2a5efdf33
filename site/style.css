@import "stet/look";

@palette { color: #c2402a; gray: warm }

:root {
  --radius: 12px;
  --font-heading: "Iowan Old Style", "Palatino Linotype", Palatino, Georgia, serif;
  --paper: #fdf7e8;
  --ink: #2f2a3a;
  background: #0d1430;
}

main {
  position: fixed;
  inset: 0;
  overflow: hidden;
  color: var(--ink);
}

canvas {
  position: absolute;
  inset: 0;
  width: 100%;
  height: 100%;
  cursor: pointer;
  touch-action: none;
}

.panel {
  border-radius: 14px;
  background: var(--paper);
  box-shadow: 0 2px 12px #0d143050;
  pointer-events: auto;
}

.panel p {
  margin: 0;
}

.notices {
  position: absolute;
  top: 12px;
  left: 12px;
  display: grid;
  gap: 8px;
  width: 18rem;
  font-size: 0.875rem;
  font-variant-numeric: tabular-nums;
  pointer-events: none;
}

.whereabouts {
  display: grid;
  gap: 3px;
  padding: 10px 16px 12px;
}

.whereabouts h1 {
  margin: 0;
  font-size: 1.4rem;
}

.weight {
  display: flex;
  align-items: center;
  gap: 8px;
}

.weight meter {
  width: 5rem;
}

/* The dock spans the window, so it lets clicks through to the canvas between its panels. */
.dock {
  position: absolute;
  inset: auto 12px 12px;
  display: grid;
  justify-items: center;
  gap: 8px;
  pointer-events: none;
}

.corner,
.toolbar,
.arrows,
.deeds,
.sought,
.journey {
  display: flex;
  align-items: center;
  gap: 2px;
}

.corner {
  position: absolute;
  top: 12px;
  right: 12px;
  padding: 4px;
}

.toolbar {
  gap: 6px;
  padding: 6px;
}

.toolbar button {
  min-height: 42px;
  touch-action: none;
  user-select: none;
}

.toolbar .arrows button {
  width: 42px;
  background: #2f2a3a12;
}

.panel button[aria-pressed="true"] {
  background: var(--ink);
  color: var(--paper);
}

.journey {
  justify-content: space-between;
  padding: 4px 4px 4px 16px;
}

.offer {
  display: grid;
  padding: 4px;
}

.note {
  margin: 0;
  padding: 10px 16px;
}

.sought {
  justify-content: space-between;
  padding: 4px;
}

.blocks {
  display: flex;
  gap: 3px;
  margin-top: 5px;
}

.blocks span {
  flex: 1;
  height: 7px;
  border-radius: 3px;
  background: #2f2a3a20;
}

.blocks .entered {
  background: #4f8a45;
}

.blocks .here {
  outline: 2px solid var(--ink);
}

.dock .note {
  justify-self: start;
  width: 20rem;
  font-size: 0.875rem;
  line-height: 1.4;
}

.note h2 {
  font-family: var(--font-heading);
  margin: 0 0 3px;
  font-size: 1.1rem;
}

.note h2 small {
  margin-left: 4px;
  font: 0.75rem var(--font-sans);
  color: var(--muted-foreground);
}

.toasts {
  --toasts-inset: auto 12px 76px auto;
}

dialog {
  background: var(--paper);
}

dialog > header {
  display: flex;
  flex-wrap: nowrap;
  align-items: start;
  justify-content: space-between;
  gap: 12px;
}

dialog.book {
  width: min(68rem, 100vw - 24px);
  max-width: none;
}

dialog > header h2 {
  font-family: var(--font-heading);
  font-size: 1.6rem;
}

.entries {
  display: grid;
  grid-template-columns: repeat(auto-fill, minmax(15rem, 1fr));
  gap: 12px;
  margin: 16px 0;
  padding: 0;
  list-style: none;
}

.entries li {
  display: flex;
  flex-direction: column;
  gap: 8px;
  margin: 0;
  padding: 14px;
  border: 1.5px dashed #2f2a3a38;
  border-radius: 12px;
  font-size: 0.85rem;
  line-height: 1.4;
}

.entries .seen {
  border: 1.5px solid #2f2a3a22;
  background: #fffefa;
}

.entries :is(h3, p, figure) {
  margin: 0;
}

.entries h3 {
  font-family: var(--font-heading);
  font-size: 1.1rem;
}

.entries button {
  align-self: start;
  margin-top: auto;
}

.sketches {
  display: flex;
  justify-content: center;
  gap: 6px;
}

.sketches figure {
  width: calc(50% - 3px);
  text-align: center;
}

.sketches svg {
  display: block;
  border-radius: 8px;
  background: #1c2750;
}

.sketches .sand {
  background: #f3dc9c;
}

.sketches figcaption {
  margin-top: 2px;
  font-size: 0.72rem;
  color: var(--muted-foreground);
}

.sketches :is(.ground, polyline) {
  fill: none;
  stroke: #d8402c;
  stroke-width: 2;
  stroke-linecap: round;
  vector-effect: non-scaling-stroke;
}

.sketches .ground {
  fill: #e4f2f6;
  stroke: #6fae55;
  stroke-width: 4;
}

.sketches .start {
  fill: var(--ink);
}

.blank {
  display: grid;
  place-content: center;
  flex: 1;
  min-height: 2.6rem;
  border-radius: 8px;
  background: #2f2a3a0c;
  font: 1.6rem var(--font-heading);
  color: #2f2a3a55;
}

dialog.help {
  width: min(42rem, 100vw - 24px);
  max-width: none;
}

.help dl.shortcuts {
  columns: 16rem 2;
}

/* Where a row of labels won't fit, each goes under its icon. */
@media (width < 1120px) {
  .deeds button {
    flex-direction: column;
    justify-content: start;
    gap: 2px;
    width: 4.6rem;
    height: auto;
    padding: 4px 8px;
    font-size: 0.7rem;
    line-height: 1.1;
    white-space: normal;
  }

  .deeds {
    align-items: stretch;
  }
}

@media (width < 760px) {
  .notices {
    width: min(18rem, 100vw - 128px);
    font-size: 0.78rem;
  }

  .whereabouts {
    padding: 8px 12px 10px;
  }

  .whereabouts h1 {
    font-size: 1.1rem;
  }

  .corner {
    flex-wrap: wrap;
    justify-content: center;
    width: 96px;
  }

  .toolbar,
  .deeds {
    width: 100%;
  }

  .deeds button {
    flex: 1;
    width: 0;
    padding-inline: 0;
    font-size: 0.62rem;
  }
}

/* A phone that's held upright. rules/lens.stet leaves room for this. */
@media (width < 760px) and (height > 480px) {
  .toolbar {
    flex-direction: column;
  }

  .toolbar .arrows,
  .dock .note {
    width: 100%;
  }

  .toolbar .arrows button {
    flex: 1;
  }

  .dock .note {
    padding: 8px 12px;
    font-size: 0.78rem;
  }
}

/* A phone that's on its side. */
@media (height <= 480px) {
  .dock {
    bottom: 6px;
  }

  .dock .note {
    justify-self: end;
    width: min(18rem, 42vw);
    padding: 8px 12px;
    font-size: 0.75rem;
  }
}

/* On a phone, news goes over the title, which is the one panel that has no buttons. */
@media (width < 760px) or (height <= 480px) {
  .toasts {
    --toasts-inset: 12px auto auto 12px;
    width: min(18rem, 100vw - 128px);
    font-size: 0.78rem;
  }
}
