/* Each color is a mix of its night and its morning, by --dawn, which is registered so that it fades. */
@property --dawn { syntax: "<number>"; inherits: true; initial-value: 0 }

.sky {
  --day: calc(var(--dawn) * 100%);
  position: absolute;
  inset: 0;
  z-index: -1;
  background: linear-gradient(
    color-mix(in oklab, #191a45, #3f74b5 var(--day)),
    color-mix(in oklab, #43357a, #a9b6dc var(--day)) 42%,
    color-mix(in oklab, #b85f82, #ffd9a3 var(--day)) 70%,
    color-mix(in oklab, #f5a071, #fff0bd var(--day)) 84%
  );
  transition: --dawn 1.4s ease-out;
}

.sky svg { width: 100%; height: 100% }
.stars { fill: #fff6dd; opacity: calc(0.9 - var(--dawn)) }
.sun { fill: #fff3c4; translate: 0 calc(50px - var(--dawn) * 230px) }
.far-hills { fill: color-mix(in oklab, #74487f, #c9a3b9 var(--day)) }
.near-hills { fill: color-mix(in oklab, #4a356d, #9484b0 var(--day)) }
.clouds { fill: color-mix(in oklab, #b383ab, #fff4e8 var(--day)); opacity: 0.6 }

.crag .rock { fill: #352b52 }
.crag .lit { fill: #54406b }
.crag .moss { fill: #4f8a6b }
