@import "stet/look";

@palette { color: #1673c7; gray: cool }

html, body { margin: 0; height: 100%; overflow: hidden; background: #dfe7f5; }
main { position: fixed; inset: 0; user-select: none; -webkit-user-select: none; }
canvas { position: absolute; inset: 0; width: 100%; height: 100%; touch-action: none; outline-offset: -2px; }

canvas { cursor: crosshair; }
canvas.tool-look { cursor: grab; }

.notice { position: absolute; inset: 45% 1rem auto; text-align: center; color: #17304f; }

.panel {
  color: var(--foreground);
  background: rgb(12 24 44 / 0.86);
  border: 1px solid rgb(255 255 255 / 0.12);
  border-radius: 12px;
  box-shadow: 0 4px 18px rgb(10 30 70 / 0.25);
}

.dock { position: absolute; inset: auto 8px 8px; display: grid; justify-items: center; gap: 6px; pointer-events: none; }
.hint { margin: 0; padding: 3px 12px; font-size: 13px; text-align: center; }
.toolbar { display: flex; gap: 8px; padding: 5px; pointer-events: auto; }
.toolbar .segmented { background: none; }
.toolbar [aria-pressed=true] { color: #0c182c; background: #e4eefb; }
