.scene dialog { padding: 1.25rem 1.5rem 1.5rem; border: 0; background: var(--paper); color: var(--ink) }
.scene dialog::backdrop { background: #1d1638b3 }
.scene dialog > header { display: flex; flex-wrap: nowrap; align-items: start; justify-content: space-between; gap: 1rem; margin: 0 0 1rem }
.scene dialog h2 { margin: 0; font-family: var(--font-heading); font-size: 1.5rem }
.scene dialog hgroup p { margin: 0.2rem 0 0; color: var(--faded) }

.scene .gallery { width: min(74rem, 100vw - 1.5rem); max-width: none }
.dens { display: grid; grid-template-columns: repeat(auto-fit, minmax(min(21rem, 100%), 1fr)); gap: 0.9rem }

.den { display: grid; grid-template: 1fr / 2fr 3fr; margin: 0; padding: 0; overflow: hidden; border: 1px solid #27172f1f; border-radius: 0.8rem; background: #fffaf0 }
.portrait { width: 100%; height: 100%; padding: 0.3rem 0.3rem 0; background: linear-gradient(#191a45, #43357a 60%, #b85f82) }
.up .portrait { background: linear-gradient(#7fa6d8, #ffd9a3 70%, #fff0bd) }

.choices { display: grid; align-content: start; gap: 0.1rem; min-width: 0; padding: 0.7rem 0.45rem }
.choices h3 { margin: 0 0.5rem 0.3rem; font-family: var(--font-heading); font-size: 1.15rem }
.choices h3 small { color: var(--faded); font-family: var(--font-sans); font-size: 0.8rem; font-weight: 400 }
.choices button { justify-content: space-between; gap: 0.4rem; min-height: 2.4rem; padding-inline: 0.5rem; color: var(--ink); text-align: left; white-space: normal; line-height: 1.15 }
.choices button[aria-current=true] { background: #ffdf9e }
.choices .words { display: grid; justify-items: start; gap: 0.1rem }
.under-way { padding: 0.15em 0.6em; border-radius: 1em; background: #4b3f86; color: white; font-size: 0.7rem }
.choices .more { color: var(--faded); font-style: italic }

/* A long list scrolls by itself, so that the other creatures stay near. */
.own { grid-column: 1 / -1; max-height: 17rem; margin: 0; padding: 0.45rem; overflow-y: auto; border-top: 1px solid #27172f1f; background: #fbeed0 }
.dens:has(.own) { align-items: start }
.own li { display: flex; align-items: center; margin: 0 }
.own li > :first-child { flex: 1; min-width: 0 }
.own .delete { flex: none; justify-content: center; width: 2.4rem; color: var(--faded) }

/* A title is shown as it was typed, with all its spaces, and stays inside its box. */
.own .title, .panel h2, .confirm h2 { white-space: pre-wrap; overflow-wrap: anywhere; overflow: clip; overflow-clip-margin: 0.25em; unicode-bidi: plaintext }

.scene .confirm h2 { margin-bottom: 0.75rem }

.scene .by-hand { width: min(32rem, 100vw - 1.5rem); max-width: none }
.by-hand textarea { width: 100%; font-family: var(--font-mono); word-break: break-all }

.scene .help { width: min(36rem, 100vw - 1.5rem); max-width: none; font-size: 1rem }
.help > p { margin: 0.7rem 0 0 }
.help .keys { margin: 0.9rem 0 0.3rem; padding-top: 0.9rem; border-top: 1px solid #27172f22; color: var(--faded) }
.help .shortcuts { display: grid; grid-template-columns: repeat(3, 1fr); gap: 0 1.5rem; font-size: 0.9rem }

.example { display: flex; flex-wrap: wrap; align-items: center; justify-content: center; gap: 0.6rem 1rem; margin: 0.8rem 0 0; padding: 0.9rem; border-radius: 0.8rem; background: #43357a }
.example figcaption { display: grid; justify-items: center; margin: 0; color: var(--paper); font-size: 0.85rem }
.chain { display: flex; gap: 0.9rem; background: linear-gradient(var(--paper) 0 0) center / 80% 4px no-repeat }
.chain .joint { --size: 44px; position: relative; translate: none; pointer-events: none }
