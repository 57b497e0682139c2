@import "stet/look";

@palette { color: #e0a030; gray: warm }

html, body { margin: 0; height: 100%; overflow: hidden; }
main { position: fixed; inset: 0; display: grid; grid-template: minmax(0, 1fr) auto / minmax(0, 1fr); background: #17100b; }
canvas { width: 100%; height: 100%; touch-action: none; }
.no-gpu { position: absolute; top: 40%; justify-self: center; }
