@import "stet/look";

@palette { color: #f2789a; gray: cool }

body { margin: 0; background: #0a0c1e; }
main { height: 100dvh; }
#stage { display: block; width: 100%; height: 100%; touch-action: none; cursor: crosshair; }
