.creature {
  --horn: #fff0cf;
  stroke-linejoin: round;
  stroke-linecap: round;
}

.hatchling { --hide: #6cc56a; --belly: #f6f3b0; --trim: #ff9c6b; --membrane: #ffc59a }
.serpent { --hide: #2fb3b8; --belly: #d8fbef; --trim: #ff8fb5 }
.hydra { --hide: #9a6be0; --belly: #f3dcff; --trim: #c4ec62 }
.fox { --hide: #f2872f; --belly: #fff6e6 }
.firebird { --hide: #e8397a; --belly: #ffe27a; --trim: #ff8a3c; --membrane: #ffc233; --horn: #ffe9a8 }
.dragon { --hide: #d9503c; --belly: #ffd98c; --trim: #ffb23e; --membrane: #f58a55 }

.creature .inked { stroke: var(--ink); stroke-width: 3.5 }
.creature .ink { fill: var(--ink); stroke: var(--ink); stroke-width: 7 }
.creature .line { fill: none; stroke: var(--ink); stroke-width: 3.5 }
.creature .dark { fill: var(--ink) }
.creature .hide { fill: var(--hide) }
.creature .shade, .creature .far .hide { fill: color-mix(in oklab, var(--hide), var(--ink) 18%) }
.creature .belly { fill: var(--belly) }
.creature .trim { fill: var(--trim) }
.creature .horn { fill: var(--horn) }
.creature .membrane { fill: var(--membrane) }
.creature .tooth { fill: white; stroke: var(--ink); stroke-width: 2 }
.creature .blush { fill: #ffa0a0; opacity: 0.8 }
.creature .markings { fill: none; stroke: var(--ink); stroke-width: 2; opacity: 0.28 }
.creature .fingers { fill: none; stroke: color-mix(in oklab, var(--hide), var(--ink) 30%); stroke-width: 4 }
.creature .cloth { fill: #6f8fe8 }
.creature .stripes { fill: none; stroke: #e8eeff; stroke-width: 5 }

/* A creature that wakes throws off its cap, and roars. */
.creature .flame { opacity: 0 }
.awake .cap { opacity: 0 }
.figure .awake .cap { animation: cap-flies-off 1s ease-out }
.figure .awake .jaw { animation: roar 1.9s 0.4s }
.figure .awake .flame { animation: flare 1.9s 0.4s }

@keyframes cap-flies-off {
  0%, 60% { opacity: 1 }
  to { translate: -70px -130px; rotate: -50deg }
}

@keyframes roar { 15%, 80% { rotate: 22deg } }

@keyframes flare {
  0%, 8% { opacity: 0; scale: 0.1 }
  22%, 50% { opacity: 1; scale: 1.1 1 }
  36%, 66% { opacity: 1; scale: 1.25 0.85 }
  90%, to { opacity: 0; scale: 1.4 0.5 }
}
