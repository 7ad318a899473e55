.posing .silhouette { display: none }
.posing .joint[aria-pressed=true] { box-shadow: 0 0 0 3px white, 0 0 0 6px var(--ink) }
.posing .joint:focus-visible { outline-color: var(--ink); outline-offset: 7px }

.maker .controls .primary { background: #b4432f; color: white }
.maker .controls .primary:hover:enabled { background: #9a3524 }

/* It's wide, so that a double press on the next step's Back doesn't land on Cancel. */
.controls .go-on { flex: 3 }

.stepper, .stiffness { align-items: center }
.stepper button { flex: none; width: 3.2rem }
.stepper button svg { width: 1.3rem; height: 1.3rem }
.maker .spent { opacity: 0.45 }
.stepper p, .stiffness p { flex: 1; display: grid; margin: 0; text-align: center }
.stepper strong, .stiffness strong { font-size: 1.5rem; line-height: 1.15; font-variant-numeric: tabular-nums }
.stepper span, .stiffness span { color: var(--faded); font-size: 0.8rem; white-space: nowrap }

.posing-card .picture { max-height: clamp(6rem, 100dvh - 27rem, 42dvh) }
.kinking .picture { max-height: clamp(6rem, 100dvh - 31rem, 42dvh) }
.kinking .tally dd { white-space: nowrap }
.kinking .controls { flex-wrap: wrap }
.kinking .controls button { flex-basis: 40% }

.naming { display: grid; gap: 0.25rem }
.naming label { display: flex; align-items: center; gap: 0.5rem; color: var(--faded) }
/* A phone zooms in on a field whose text is any smaller. */
.naming input { flex: 1; min-width: 0; background: #fffaf0; color: var(--ink); font-size: 1rem }
.readiness { margin: 0; color: #8f1730; font-size: 0.8rem; line-height: 1.2; text-align: center }
.readiness.ready { color: var(--good) }
