@import "stet/look";

@palette { color: #e0a63c; gray: warm; }

html, body { height: 100%; margin: 0; overflow: hidden; }
main { display: grid; grid-template: minmax(0, 1fr) / minmax(0, 1fr); height: 100dvh; }

.stage { position: relative; overflow: hidden; }
.stage canvas { position: absolute; inset: 0; width: 100%; height: 100%; touch-action: none; }
.stage .alert { position: absolute; inset: 1rem 1rem auto; }
