.panel {
  grid-area: panel;
  z-index: 1;
  align-self: center;
  display: grid;
  gap: 0.9rem;
  padding: 1.1rem 1.2rem 1.2rem;
  border-radius: 1rem;
  background: var(--paper);
  color: var(--ink);
  box-shadow: 0 18px 50px #1d163866;
}

.panel hgroup { display: grid; gap: 0.1rem; margin: 0; text-align: center }
.panel hgroup p { margin: 0; color: var(--faded); font-size: 0.78rem; font-weight: 600; letter-spacing: 0.08em; text-transform: uppercase }
.panel h2 { margin: 0; font-family: var(--font-heading); font-size: 1.45rem; line-height: 1.2 }

.picture {
  width: 100%;
  height: auto;
  aspect-ratio: 1;
  max-height: 42dvh;
  border-radius: 0.6rem;
  background: radial-gradient(circle at 50% 60%, #fff6d0, #ffd9a3 60%, #f5bfa0);
}

.wanted rect { fill: var(--paper); stroke: var(--ink); stroke-width: 0.8 }
.wanted text { fill: var(--ink); font-size: 12px; font-weight: 700; text-anchor: middle }

.tally { display: flex; margin: 0; text-align: center }
.tally div { flex: 1; display: flex; flex-direction: column-reverse }
.tally div + div { border-left: 1px solid #27172f22 }
.tally dt { color: var(--faded); font-size: 0.8rem; font-weight: 400; white-space: nowrap }
.tally dd { margin: 0; font-size: 1.5rem; font-weight: 700; line-height: 1.15; font-variant-numeric: tabular-nums }

.controls { display: flex; gap: 0.4rem }
.controls button { flex: 1; min-height: 2.6rem; padding-inline: 0.4rem; gap: 0.3rem; background: #f5dfb2; color: var(--ink) }
.controls button:hover:enabled { background: #ffd27d }
.controls:has(.share) { flex-wrap: wrap }
.controls .share { flex-basis: 100% }
