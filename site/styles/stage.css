.stage { grid-area: stage; container-type: size; display: grid; place-items: center; outline: none }

/* A finger that's held on a joint selects nothing, and brings up no menu. */
.stage, .joint { -webkit-user-select: none; user-select: none; -webkit-touch-callout: none }

/* The frame is the largest box of the drawing's shape that fits, so percentages match the drawing. */
.frame {
  --unit: min(100cqw / var(--width), 100cqh / var(--height));
  position: relative;
  width: calc(var(--width) * var(--unit));
  height: calc(var(--height) * var(--unit));
}

.frame > svg { position: absolute; inset: 0; width: 100%; height: 100%; overflow: visible; pointer-events: none }

.silhouette { filter: brightness(0) invert(1); opacity: 0.2; transition: opacity 0.6s }
.solved .silhouette { opacity: 0 }

.bandage rect { fill: var(--plaster); stroke: var(--ink); stroke-width: 1.6 }
.bandage path { stroke: #8c2f7d; stroke-width: 2.6; stroke-linecap: round }

.bone { fill: none; stroke: var(--paper); stroke-width: 4; stroke-linecap: round }
.bone .edge { stroke: var(--ink); stroke-width: 8; opacity: 0.55 }
.bone.lit { stroke: var(--warm); stroke-width: 7 }
.bone.lit .edge { stroke-width: 12; opacity: 1 }

/* A button never outgrows the room that spots.stet leaves for it. */
.joint, .coming { --size: min(clamp(34px, 58 * var(--unit), 56px), var(--room) * var(--unit)) }

.joint {
  --tone: #ded6ee;
  position: absolute;
  display: grid;
  place-items: center;
  width: var(--size);
  height: var(--size);
  min-height: 0;
  padding: 0;
  border-radius: 50%;
  translate: -50% -50%;
  color: var(--tone);
  font-size: calc(var(--size) * 0.37);
  font-weight: 700;
  line-height: 1;
  cursor: pointer;
  /* A scroll would end a hold whose finger drifts. */
  touch-action: pinch-zoom;
  transition: scale 0.15s;
}

.joint.positive { --tone: var(--warm) }
.joint.negative { --tone: var(--cool) }
@media (hover: hover) { .joint:hover { scale: 1.1; z-index: 1 } }
.joint:focus-visible { scale: 1.1; z-index: 1; outline: 3px solid white; outline-offset: 1px }
.joint .bend { position: relative }

.gauge { position: absolute; inset: 0; width: 100%; height: 100%; overflow: visible }
.gauge circle { fill: var(--night); stroke: #fff7; stroke-width: 1 }
/* Where bones crowd its bandage, a stiff joint can still be told by its rim. */
.stiff .gauge circle { stroke: var(--plaster); stroke-width: 3 }
.notch { fill: none; stroke: #fff4; stroke-width: 3.2 }
.notch.filled { stroke: var(--tone) }

/* Its size is the same in any font, and at most what spots.stet allows for. */
.tag {
  --distance: calc(0.3 * var(--size) + 1.22em);
  position: absolute;
  top: 50%;
  left: 50%;
  width: 1.9em;
  translate: calc(var(--side-x) * var(--distance) - 50%) calc(var(--side-y) * var(--distance) - 50%);
  border: 1px solid var(--ink);
  border-radius: 0.35em;
  background: var(--paper);
  color: var(--ink);
  font-size: clamp(0.74em, 11px, 0.88em);
  line-height: calc(1.6em - 2px);
  text-align: center;
  white-space: nowrap;
  rotate: 6deg;
}

.tag.matched { width: 1.6em; border-color: white; border-radius: 1em; background: var(--good); color: white; rotate: none }

/* It sits on the top of its joint's ring. */
.coming {
  position: absolute;
  z-index: 2;
  translate: -50% calc(-100% - 0.42 * var(--size));
  padding: 0.25em 0.5em;
  border: 1px solid white;
  border-radius: 1em;
  background: #4b3f86;
  color: white;
  font-size: max(11px, 0.29 * var(--size));
  font-weight: 700;
  line-height: 1;
  white-space: nowrap;
  pointer-events: none;
}

.coming.right { background: var(--good) }
.coming.too-far { background: var(--hurt) }
.coming.too-far::after { content: "!" }

.joint.hinted { box-shadow: 0 0 0 4px #9dffb8, 0 0 24px 8px #9dffb8; animation: beckon 0.7s infinite alternate }

.joint.marked { --tone: white; box-shadow: 0 0 0 3px white, 0 0 12px 6px var(--hurt) }
.joint.marked circle { fill: var(--hurt) }
.joint.marked .gauge, .joint.marked .bend { animation: shudder 0.4s }

.burst { fill: none; stroke: #fff6c9; stroke-width: 5; stroke-linecap: round; animation: burst 0.45s ease-out both }

.snore path { fill: none; stroke: var(--paper); stroke-width: 3.5; stroke-linecap: round; stroke-linejoin: round; animation: snore 3.6s linear infinite }
.snore path:nth-child(2) { animation-delay: -1.2s }
.snore path:nth-child(3) { animation-delay: -2.4s }

@keyframes beckon { to { scale: 1.15 } }
@keyframes shudder { 20%, 60% { translate: -4px } 40%, 80% { translate: 4px } }
@keyframes burst { from { scale: 0.55 } 50% { opacity: 1 } to { scale: 1.35; opacity: 0 } }
@keyframes snore { from { scale: 0.5; opacity: 0 } 25%, 65% { opacity: 0.9 } to { scale: 1.5; translate: 46px -56px; opacity: 0 } }

@media (prefers-reduced-motion: reduce) {
  .scene * { animation: none !important }
}
