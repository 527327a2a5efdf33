@import "stet/look";

@palette { color: #c2402a; gray: warm }

:root {
  --radius: 12px;
  --font-heading: "Iowan Old Style", "Palatino Linotype", Palatino, Georgia, serif;
  --paper: #fdf7e8;
  --ink: #2f2a3a;
  background: #0d1430;
}

main {
  position: fixed;
  inset: 0;
  overflow: hidden;
  color: var(--ink);
}

canvas {
  position: absolute;
  inset: 0;
  width: 100%;
  height: 100%;
  touch-action: none;
}

.panel {
  position: absolute;
  border-radius: 14px;
  background: var(--paper);
  box-shadow: 0 2px 12px #0d143040;
}

.whereabouts {
  top: 14px;
  left: 14px;
  padding: 12px 16px;
}
