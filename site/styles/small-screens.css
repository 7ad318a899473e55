/* Where there's little room beside the card, the caption runs under it too. */
@media (max-width: 56rem) {
  .scene { grid-template-areas: "header header" "stage panel" "caption caption" }
}

/* On a narrow screen and on a short one alike, the card is low, with its picture at the left. */
@media (max-width: 52rem) and (orientation: portrait), (max-width: 36rem),
  (max-height: 38rem) and (min-width: 36.01rem) and (orientation: landscape) {
  .caption { min-height: 5rem }
  .bubble { border-radius: 1rem }
  .panel { align-items: center; gap: 0.4rem; padding: 0.6rem }
  .picture { grid-area: 1 / 1 / 3 / 2 }
  .controls { grid-column: 1 / -1 }
}

/* On a narrow screen, the card goes under the creature. */
@media (max-width: 52rem) and (orientation: portrait), (max-width: 36rem) {
  .scene {
    grid-template: "header" auto "stage" minmax(17rem, 1fr) "caption" auto "panel" auto / minmax(0, 1fr);
    padding: 0.6rem;
    background: #8d6a9c;
  }

  .sky { bottom: 9rem }
  .scene > header { gap: 0.35rem }
  .scene h1 { font-size: clamp(0.95rem, 4vw, 1.5rem); line-height: 1.1 }
  .bubble { gap: 0.6rem; padding: 0.55rem 0.9rem; font-size: 0.92rem }
  .victory .star-row svg { width: 1.2rem; height: 1.2rem }
  .panel { grid-template-columns: clamp(6rem, 28vw, 12rem) 1fr; column-gap: 0.6rem }
}

/* Where the card is low, a second row of buttons would take height from the creature. */
@media (max-width: 52rem) and (orientation: portrait), (max-width: 36rem), (max-height: 38rem) and (orientation: landscape) {
  .controls:has(> :nth-child(4)) { flex-wrap: nowrap; gap: 0.3rem }
  .controls:has(> :nth-child(4)) button { flex: auto; gap: 0.2rem; padding-inline: 0.2rem; font-size: 0.8rem }

  /* The creature itself shows the picture, whose room goes to Stiffen and Loosen. */
  .panel.posing-card { grid-template-columns: 1fr max(10.6rem, 45%); row-gap: 0.3rem }
  .posing-card .picture { display: none }
  .posing-card hgroup { container-type: inline-size; line-height: 1.1 }
  .panel.posing-card h2 { font-size: min(1.05rem, 10.5cqw) }
  .controls.stepper { grid-column: 2 }
  .stepper button { width: 2.6rem }

  /* The tags and the silhouette show the picture, whose room goes to the title. */
  .panel.kinking { grid-template-columns: 1fr 1fr; row-gap: 0.3rem }
  .kinking .picture { display: none }
  .kinking .naming { grid-column: 1 / -1 }
}

/* White with a solid dark edge stands out from a dark hide and from a pale belly alike. */
@media (max-width: 52rem) and (orientation: portrait) {
  .bone { --thickness: calc(var(--room) * 0.11px); stroke: white; stroke-width: var(--thickness) }
  .bone .edge { stroke-width: calc(var(--thickness) * 2); opacity: 1 }
  .bone.lit { stroke-width: calc(var(--thickness) * 1.4) }
  .bone.lit .edge { stroke-width: calc(var(--thickness) * 2.4) }
}

/* On a wide phone, the picture grows only into height that the creature doesn't need. */
@media (max-width: 36rem) and (min-height: 40rem) {
  .panel { grid-template-columns: clamp(6rem, min(28vw, 100dvh - 33.7rem), 12rem) 1fr }
}

/* On a short screen, the card keeps to the side and gives up most of its picture. */
@media (max-height: 38rem) and (min-width: 36.01rem) and (orientation: landscape) {
  .scene {
    grid-template: "header header" auto "stage panel" minmax(14rem, 1fr) "stage caption" auto / minmax(0, 1fr) 20rem;
    gap: 0 0.6rem;
    padding: 0.5rem 0.75rem;
  }

  .scene h1 { font-size: 1.1rem }
  .bubble { gap: 0.5rem; padding: 0.45rem 0.7rem; font-size: 0.85rem }
  .victory .star-row svg { width: 1rem; height: 1rem }
  .panel { grid-template-columns: 6.5rem 1fr }
}

/* A small picture has no room for numbers, which the joints' tags give anyway. */
@media (max-width: 36rem), (max-height: 38rem) {
  .wanted { display: none }
  .panel hgroup p { font-size: 0.66rem; letter-spacing: 0.03em }
  .panel h2 { font-size: 1.05rem }
  .tally dd { font-size: 1.2rem }
  .scene dialog { padding: 1rem }
}

@media (max-width: 36rem) {
  .example { flex-direction: column }
  .example figcaption svg { rotate: 90deg }
}
