.route { fill: none; stroke-linecap: round; stroke-linejoin: round; }
.casing { stroke: white; stroke-width: 28; }
.line { stroke: var(--way); stroke-width: 18; }

.route-shortest polyline { stroke-dasharray: 1; animation: unroll 1.4s ease-in-out; }
.route-former polyline { stroke-dasharray: 0 0.012; }
.route-former .casing { stroke: #1b1733; stroke-width: 22; }
.route-former .line { stroke: white; stroke-width: 13; }

.home circle, .walker .disc { fill: var(--way); stroke: white; stroke-width: 7; }
.home, .walker { fill: white; }
.next-stop { fill: var(--way); animation: beckon 1.2s ease-in-out infinite alternate; }

.miss { fill: #1b1733; stroke: white; stroke-width: 6; stroke-linecap: round; }
.sight { fill: none; stroke: white; stroke-width: 7; }
.sight .edge { stroke: #1b1733; stroke-width: 15; }
.gloom { fill: #17142b59; fill-rule: evenodd; }
.spotlight { fill: none; stroke: white; stroke-width: 8; }

@keyframes unroll { from { stroke-dashoffset: 1; } }
@keyframes beckon { to { opacity: 0.35; } }

@media (prefers-reduced-motion: reduce) {
  .route-shortest polyline, .next-stop { animation: none; }
}
