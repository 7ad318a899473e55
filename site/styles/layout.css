body { background: var(--night) }

.scene {
  position: relative;
  isolation: isolate;
  display: grid;
  grid-template:
    "header header" auto
    "stage panel" minmax(16rem, 1fr)
    "caption panel" auto
    / minmax(0, 1fr) clamp(17rem, 25vw, 24rem);
  gap: 0 1.5rem;
  min-height: 100dvh;
  padding: 1rem 1.5rem 1.25rem;
  overflow: clip;
}

.scene > header { grid-area: header; z-index: 1; display: flex; align-items: center; gap: 0.5rem; color: var(--paper) }
.scene h1 { flex: 1; margin: 0; font-size: 1.5rem; font-weight: 600; font-style: italic; text-shadow: 0 2px 10px #1d163888 }
.scene > header button { border: 1px solid #fff3; border-radius: 2rem; background: #1d163880; color: var(--paper); box-shadow: none }
.scene > header button:hover { background: var(--night) }
.scene > header button:has(.total) svg { fill: var(--warm); color: var(--warm) }

/* It keeps room for the usual words, so that the creature doesn't jump when they change. */
.caption { grid-area: caption; z-index: 1; display: grid; place-items: center; min-height: 4.75rem }

.bubble {
  display: flex;
  align-items: center;
  gap: 1rem;
  max-width: 46rem;
  padding: 0.7rem 1.4rem;
  border-radius: 1.4rem;
  background: var(--night);
  color: var(--paper);
  font-size: 1.05rem;
  line-height: 1.35;
  text-align: center;
}

.bubble p { margin: 0; text-wrap: balance }
.bubble.hurt { background: #8f1730 }
.bubble.victory { padding-right: 0.8rem; text-align: left }
.bubble button { flex: none; border-radius: 2rem }

.star-row { display: inline-flex; flex: none; color: #a99c94 }
.star-row span { display: grid }
.star-row .earned { color: #c77d08 }
.star-row .earned svg { fill: var(--warm) }
.victory .star-row svg { width: 1.7rem; height: 1.7rem }
.victory .earned { color: var(--warm) }

/* At the bottom, they would cover a phone's buttons. */
.toasts { --toasts-inset: 3.75rem 0.6rem auto auto }

.not-saved {
  position: fixed;
  inset: auto 16px 16px;
  z-index: 3;
  display: flex;
  align-items: center;
  gap: 1em;
  width: fit-content;
  margin: 0 auto;
  padding: 0.7em 16px;
  border-radius: 16px;
  background: #191713;
  color: #fcfaf6;
}

.not-saved button { flex: none; min-height: 24px; color: inherit; font-weight: inherit; text-decoration: underline }
