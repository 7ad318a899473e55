/* A phone of 360 px or more is under 22.5rem wide only if the browser's font is larger than usual.
   What's side by side then goes into rows, and the page scrolls down. */
@media (min-width: 360px) and (max-width: 22.49rem) {
  .scene > header { flex-wrap: wrap; justify-content: end }
  .scene h1 { flex-basis: 100% }

  .bubble.victory { flex-wrap: wrap; justify-content: space-between }
  .victory p { order: -1; flex-basis: 100% }

  .panel { grid-template-columns: 30% minmax(0, 1fr) }
  .picture { grid-area: 1 / 1 }
  .tally { grid-column: 1 / -1 }
  .controls, .controls:has(> :nth-child(4)) { flex-wrap: wrap }
  .controls:has(> :nth-child(4)) button { flex-basis: 40% }

  .panel.posing-card, .panel.kinking { grid-template-columns: minmax(0, 1fr) }
  .panel.posing-card h2 { font-size: 1.05rem }
  .controls.stepper { grid-column: 1 }

  .scene dialog { padding-inline: 0.6rem }
  .den { grid-template: 7rem auto / minmax(0, 1fr) }
}
