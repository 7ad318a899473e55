.creature {
  --horn: #fff0cf;
  stroke-linejoin: round;
  stroke-linecap: round;
}

.dragon { --hide: #d9503c; --belly: #ffd98c; --trim: #ffb23e; --membrane: #f58a55 }

.creature .inked { stroke: var(--ink); stroke-width: 3.5 }
.creature .ink { fill: var(--ink); stroke: var(--ink); stroke-width: 7 }
.creature .line { fill: none; stroke: var(--ink); stroke-width: 3.5 }
.creature .dark { fill: var(--ink) }
.creature .hide { fill: var(--hide) }
.creature .shade, .creature .far .hide { fill: color-mix(in oklab, var(--hide), var(--ink) 18%) }
.creature .belly { fill: var(--belly) }
.creature .trim { fill: var(--trim) }
.creature .horn { fill: var(--horn) }
.creature .membrane { fill: var(--membrane) }
.creature .tooth { fill: white; stroke: var(--ink); stroke-width: 2 }
.creature .blush { fill: #ffb0a8; opacity: 0.55 }
.creature .markings { fill: none; stroke: var(--ink); stroke-width: 2; opacity: 0.28 }
.creature .fingers { fill: none; stroke: color-mix(in oklab, var(--hide), var(--ink) 30%); stroke-width: 4 }
