.gradients { position: absolute; width: 0; height: 0; }

.by-day {
  --meadow: #a9b578;
  --field: #bcc084;
  --water: #7fb0b5;
  --paving: #f4e7c8;
  --stone: #cdbd9c;
  --outline: #5a3324;
  --garden: #8ea463;
  --crown: #557a45;
  --treetop: #719552;
  --clay: oklch(62% 0.125 42);
  --brick: oklch(62% 0.125 33);
  --ochre: oklch(62% 0.115 54);
  --umber: oklch(53% 0.095 40);
  --sand: oklch(70% 0.105 62);
  --slate: oklch(58% 0.03 250);
  --dome: #6fa897;
  --sunlight: #ffe9c038;
  --shade: #3a141c38;
  --shadow: #5a33242e;
  --skylight: #d8e6e8;
  --lamps: none;
}

.by-dusk {
  --meadow: #3b4765;
  --field: #44506f;
  --water: #566fa8;
  --paving: #e3ac76;
  --stone: #857ba0;
  --outline: #211a3c;
  --garden: #3f5a68;
  --crown: #28424f;
  --treetop: #37575f;
  --clay: oklch(46% 0.085 318);
  --brick: oklch(46% 0.085 305);
  --ochre: oklch(46% 0.085 333);
  --umber: oklch(39% 0.075 300);
  --sand: oklch(53% 0.085 345);
  --slate: oklch(44% 0.06 270);
  --dome: #54889a;
  --sunlight: #ff9d8a30;
  --shade: #120f3a40;
  --shadow: #2b1a4833;
  --skylight: #ffd98a;
  --lamps: inline;
}

.quarter { stroke-linejoin: round; }
.meadow { fill: var(--meadow); }
.fields { fill: var(--field); }
.moat { fill: none; stroke: var(--water); stroke-width: 104; }
.paving { fill: var(--paving); }
.lamps { display: var(--lamps); }
.shadows { fill: var(--shadow); }
.gardens { fill: var(--garden); stroke: var(--outline); stroke-width: 2; }
.ponds { fill: var(--water); stroke: var(--stone); stroke-width: 4; }

.infill { fill: var(--clay); }
.roof { stroke: var(--outline); stroke-width: 2; }
.tile-clay { fill: var(--clay); }
.tile-brick { fill: var(--brick); }
.tile-ochre { fill: var(--ochre); }
.tile-umber { fill: var(--umber); }
.tile-sand { fill: var(--sand); }
.tile-slate { fill: var(--slate); }
.sunny { fill: var(--sunlight); }
.shady { fill: var(--shade); }
.ridges { fill: none; stroke: var(--outline); stroke-width: 1.2; stroke-opacity: 0.4; }
.chimneys { fill: var(--outline); fill-opacity: 0.7; }
.skylights { fill: var(--skylight); }

.crowns { fill: var(--crown); }
.treetops { fill: var(--treetop); }
.domes { fill: var(--dome); stroke: var(--outline); stroke-width: 2; }
.wall { fill: none; stroke: var(--stone); stroke-width: 24; }
.battlements { fill: none; stroke: var(--outline); stroke-width: 6; stroke-dasharray: 11 11; stroke-opacity: 0.35; }
.road { fill: none; stroke: var(--paving); stroke-width: 38; }
.towers { fill: var(--stone); stroke: var(--outline); stroke-width: 2.5; }
