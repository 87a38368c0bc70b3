@import "stet/look";
@palette { color: #c8501a; gray: warm }

:root {
  --font-heading: "Iowan Old Style", "Palatino Linotype", Palatino, Georgia, serif;
  --radius: 10px;
  --paper: rgb(252 248 240 / 0.9);
}

html, body { margin: 0; height: 100%; overflow: hidden; background: #c9d6e4; }
canvas { position: fixed; inset: 0; width: 100%; height: 100%; touch-action: none; }

.panel {
  position: fixed;
  margin: 0;
  padding: 0.6rem 0.9rem;
  border-radius: var(--radius);
  color: var(--foreground);
  background: var(--paper);
  box-shadow: 0 2px 14px rgb(20 30 60 / 0.18);
}

.notice { top: 45%; left: 50%; translate: -50% -50%; }

.toolbar { bottom: 12px; left: 50%; translate: -50%; display: flex; gap: 4px; padding: 5px; }
.toolbar button { white-space: nowrap; }
