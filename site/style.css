@import "stet/look";

@palette { color: #1673c7; gray: cool }

html, body { margin: 0; height: 100%; overflow: hidden; background: #dfe7f5; }
main { position: fixed; inset: 0; user-select: none; -webkit-user-select: none; }
canvas { position: absolute; inset: 0; width: 100%; height: 100%; touch-action: none; outline-offset: -2px; }

.notice { position: absolute; inset: 45% 1rem auto; text-align: center; color: #17304f; }

.panel {
  position: absolute;
  color: var(--foreground);
  background: rgb(12 24 44 / 0.86);
  border: 1px solid rgb(255 255 255 / 0.12);
  border-radius: 12px;
  box-shadow: 0 4px 18px rgb(10 30 70 / 0.25);
}

.toolbar { bottom: 10px; left: 50%; translate: -50%; display: flex; gap: 10px; padding: 6px; }
