@import "stet/look";

@palette { color: #1673c7; gray: cool }

html, body { margin: 0; height: 100%; overflow: hidden; background: #dfe7f5; }
main { position: fixed; inset: 0; user-select: none; -webkit-user-select: none; }
canvas { position: absolute; inset: 0; width: 100%; height: 100%; touch-action: none; outline-offset: -2px; }

.notice { position: absolute; inset: 45% 1rem auto; text-align: center; color: #17304f; }
