@import "stet/look";
@palette { color: #4fd8e0; gray: cool }

html, body { margin: 0; height: 100%; overflow: hidden; background: #070b18; }
main { position: fixed; inset: 0; display: flex; flex-direction: column; }
.stage { position: relative; flex: 1; min-height: 0; }
canvas { position: absolute; inset: 0; width: 100%; height: 100%; touch-action: none; }
.dock { height: 120px; }
