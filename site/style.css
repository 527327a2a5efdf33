@import "stet/look";

@palette { color: #c2402a; gray: warm }

:root {
  --radius: 12px;
  --font-heading: "Iowan Old Style", "Palatino Linotype", Palatino, Georgia, serif;
  --paper: #fdf7e8;
  --ink: #2f2a3a;
  background: #0d1430;
}

main {
  position: fixed;
  inset: 0;
  overflow: hidden;
  color: var(--ink);
}

canvas {
  position: absolute;
  inset: 0;
  width: 100%;
  height: 100%;
  cursor: pointer;
  touch-action: none;
}

.panel {
  border-radius: 14px;
  background: var(--paper);
  box-shadow: 0 2px 12px #0d143050;
  pointer-events: auto;
}

.panel p {
  margin: 0;
}

.measure {
  white-space: nowrap;
}

.notices {
  position: absolute;
  top: 12px;
  left: 12px;
  display: grid;
  gap: 8px;
  width: 18rem;
  font-size: 0.875rem;
  font-variant-numeric: tabular-nums;
  pointer-events: none;
}

.whereabouts {
  display: grid;
  gap: 3px;
  padding: 10px 16px 12px;
}

.whereabouts h1 {
  margin: 0;
  font-size: 1.4rem;
}

.weight {
  display: flex;
  align-items: center;
  gap: 8px;
}

.weight meter {
  width: 5rem;
}

/* The dock spans the window, so it lets clicks through to the canvas between its panels. */
.dock {
  position: absolute;
  inset: auto 12px 12px;
  display: grid;
  justify-items: center;
  gap: 8px;
  pointer-events: none;
}

.corner,
.toolbar,
.arrows,
.deeds,
.sought,
.journey {
  display: flex;
  align-items: center;
  gap: 2px;
}

.corner {
  position: absolute;
  top: 12px;
  right: 12px;
  padding: 4px;
}

.toolbar {
  gap: 6px;
  padding: 6px;
}

.toolbar button {
  min-height: 42px;
  touch-action: none;
  user-select: none;
}

.toolbar .arrows button {
  width: 42px;
  background: #2f2a3a12;
}

.panel button[aria-pressed="true"] {
  background: var(--ink);
  color: var(--paper);
}

/* The buttons keep to the top, so that they stay put when the words take one line fewer. */
.journey {
  align-items: start;
  gap: 0;
  padding: 4px 4px 4px 16px;
}

.journey p {
  flex: 1;
  align-self: center;
}

.journey button {
  flex: none;
  padding-inline: 8px;
}

.journey button + button {
  margin-left: 8px;
}

.offer {
  display: grid;
  padding: 4px;
}

.note {
  margin: 0;
  padding: 10px 16px;
}

.sought {
  justify-content: space-between;
  padding: 4px;
}

.blocks {
  display: flex;
  gap: 3px;
  margin-top: 5px;
}

.blocks span {
  flex: 1;
  height: 7px;
  border-radius: 3px;
  background: #2f2a3a20;
}

.blocks .entered {
  background: #4f8a45;
}

.blocks .here {
  outline: 2px solid var(--ink);
}

.dock .note {
  justify-self: start;
  width: 20rem;
  font-size: 0.875rem;
  line-height: 1.4;
}

.note h2 {
  font-family: var(--font-heading);
  margin: 0 0 3px;
  font-size: 1.1rem;
}

.note h2 small {
  margin-left: 4px;
  font: 0.75rem var(--font-sans);
  color: var(--muted-foreground);
}

.toasts {
  --toasts-inset: auto 12px 76px auto;
}

dialog {
  background: var(--paper);
}

dialog > header {
  display: flex;
  flex-wrap: nowrap;
  align-items: start;
  justify-content: space-between;
  gap: 12px;
}

dialog.book {
  width: min(68rem, 100vw - 24px);
  max-width: none;
}

dialog > header h2 {
  font-family: var(--font-heading);
  font-size: 1.6rem;
}

.entries {
  display: grid;
  grid-template-columns: repeat(auto-fill, minmax(15rem, 1fr));
  gap: 12px;
  margin: 16px 0;
  padding: 0;
  list-style: none;
}

.entries li {
  display: flex;
  flex-direction: column;
  gap: 8px;
  margin: 0;
  padding: 14px;
  border: 1.5px dashed #2f2a3a38;
  border-radius: 12px;
  font-size: 0.85rem;
  line-height: 1.4;
}

.entries .seen {
  border: 1.5px solid #2f2a3a22;
  background: #fffefa;
}

.entries :is(h3, p, figure) {
  margin: 0;
}

.entries h3 {
  font-family: var(--font-heading);
  font-size: 1.1rem;
}

.entries button {
  align-self: start;
  margin-top: auto;
}

.sketches {
  display: flex;
  justify-content: center;
  gap: 6px;
}

.sketches figure {
  width: calc(50% - 3px);
  text-align: center;
}

.sketches svg {
  display: block;
  border-radius: 8px;
  background: #1c2750;
}

.sketches .sand {
  background: #f3dc9c;
}

.sketches figcaption {
  margin-top: 2px;
  font-size: 0.72rem;
  color: var(--muted-foreground);
}

.sketches :is(.ground, polyline) {
  fill: none;
  stroke: #d8402c;
  stroke-width: 2;
  stroke-linecap: round;
  vector-effect: non-scaling-stroke;
}

.sketches .ground {
  fill: #e4f2f6;
  stroke: #6fae55;
  stroke-width: 4;
}

.sketches .start {
  fill: var(--ink);
}

.blank {
  display: grid;
  place-content: center;
  flex: 1;
  min-height: 2.6rem;
  border-radius: 8px;
  background: #2f2a3a0c;
  font: 1.6rem var(--font-heading);
  color: #2f2a3a55;
}

dialog.help {
  width: min(42rem, 100vw - 24px);
  max-width: none;
}

.help dl.shortcuts {
  columns: 16rem 2;
}

/* Where a row of labels won't fit, each goes under its icon. A touch screen has larger labels. */
@media (width < 1200px) or ((width < 1330px) and (pointer: coarse)) {
  .deeds button {
    flex-direction: column;
    justify-content: start;
    gap: 2px;
    width: 4.25rem;
    height: auto;
    padding: 4px 5px;
    font-size: 0.7rem;
    line-height: 1.1;
    white-space: normal;
  }

  .deeds button:first-child {
    width: 3rem;
  }

  .deeds {
    align-items: stretch;
  }
}

/* On a phone the panels are small, so that they all fit round the whole drum. */
@media (width < 760px) or (height <= 480px) {
  .notices {
    top: 6px;
    left: 6px;
    gap: 6px;
    font-size: 0.78rem;
    line-height: 1.25;
  }

  .whereabouts {
    gap: 2px;
    padding: 6px 10px 9px;
  }

  .whereabouts h1,
  .note h2 {
    font-size: 1rem;
  }

  .weight meter {
    flex: 0 1 5rem;
    min-width: 0;
  }

  .weight span {
    flex: none;
  }

  /* On a touch screen a button is 44px high, and these are no higher. */
  .corner,
  .journey,
  .offer,
  .sought {
    padding: 0;
  }

  .journey p {
    padding-left: 10px;
  }

  /* Their icons give way to a tint, which takes no room. */
  .notices button:not(.icon) {
    height: auto;
    min-height: 44px;
    padding: 0 10px;
    border-radius: inherit;
    background: #2f2a3a12;
    font-size: inherit;
    line-height: inherit;
    white-space: normal;
    text-align: start;
  }

  .notices button:not(.icon) svg {
    display: none;
  }

  .notices .journey button {
    width: 44px;
    padding: 0;
  }

  .sought button:not(.icon) {
    flex: 1;
    justify-content: start;
    padding-right: 4px;
  }

  .note {
    padding: 6px 10px;
  }

  .corner {
    top: 6px;
    right: 6px;
  }

  .dock {
    inset: auto 6px 6px;
    gap: 6px;
  }

  .dock .note {
    font-size: 0.78rem;
    line-height: 1.3;
  }

  /* News goes over the title, which is the one panel that has no buttons. */
  .toasts {
    --toasts-inset: 6px auto auto 6px;
    width: var(--title-width);
  }

  .toast {
    gap: 2px;
    margin: 0 0 4px;
    padding: 3px 2px 3px 10px;
    font-size: 0.75rem;
    line-height: 1.25;
  }

  /* The latest comes first. The title has room for two, but only one of the longer kind, so the
     rest are left to screen readers. */
  .toast:nth-child(n + 3),
  .toast[data-kind="info"] ~ [data-kind="info"] {
    position: absolute;
    top: 0;
    clip-path: inset(50%);
  }
}

@media (width < 760px) {
  .toolbar,
  .deeds {
    width: 100%;
  }

  .deeds button {
    flex: 1;
    width: 0;
    padding-inline: 3px;
    font-size: 0.62rem;
  }

  /* "Jump" needs little room, and "View from outside" would take a third line. */
  .deeds button:first-child {
    flex-grow: 0.8;
  }

  .deeds button:last-child {
    flex-grow: 1.2;
  }
}

/* A phone that's held upright. rules/lens.stet puts the whole drum between the notices and the
   dock. */
@media (width < 760px) and (height > 480px) {
  :root {
    --title-width: min(18rem, 100vw - 114px);
  }

  /* The title, then the journey beside the pinned house, and then the report. */
  .notices {
    display: flex;
    flex-wrap: wrap;
    row-gap: 4px;
    width: calc(var(--title-width) + 102px);
  }

  .notices > * {
    flex: 1 1 0;
  }

  .notices > .whereabouts {
    flex: 0 0 var(--title-width);
    min-height: 88px;
    margin-right: 102px;
  }

  .notices > .journey {
    flex-grow: 1.5;
  }

  .notices > .report {
    flex-basis: 100%;
  }

  .corner {
    flex-wrap: wrap;
    justify-content: center;
    gap: 0 2px;
    width: 96px;
    height: 88px;
  }

  .corner button:not(.icon) {
    padding-inline: 6px;
  }

  .toolbar {
    flex-direction: column;
  }

  .toolbar .arrows,
  .dock .note {
    width: 100%;
  }

  .toolbar .arrows button {
    flex: 1;
  }
}

/* A phone that's on its side has a column of panels on each side of the whole drum. As
   rules/lens.stet draws it, its radius is just under 0.485 of the height above the toolbar. */
@media (height <= 480px) {
  :root {
    --title-width: clamp(10rem, 50vw - 0.485 * (100dvh - 76px) - 12px, 18rem);
  }

  .notices,
  .dock .note {
    width: var(--title-width);
  }

  .dock .note {
    justify-self: end;
  }
}

/* These wouldn't always fit on one line, and her Stop button shouldn't move as she walks. */
@media (width < 760px) and (height <= 480px) {
  .whereabouts .block,
  .note h2 small {
    display: block;
    margin: 0;
  }

  /* Beside two buttons a long name takes four lines, and the column still has to end above the
     toolbar. */
  .notices {
    gap: 4px;
  }

  .journey p {
    padding-block: 3px;
    font-size: 0.75rem;
    line-height: 1.2;
  }

  /* Two pieces of news, of three lines each, have to end above the journey. */
  .toast {
    padding-block: 2px;
    line-height: 1.15;
  }
}
