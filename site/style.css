@import "stet/look";
@import "./styles/scenery.css";
@import "./styles/creatures.css";

@palette { color: #b4432f; gray: warm }

.scene { position: relative; isolation: isolate; height: 100dvh; overflow: clip; display: grid; grid-template-rows: auto 1fr }

.stage { container-type: size; display: grid; place-items: center }
.frame { position: relative; aspect-ratio: var(--aspect); width: min(100cqw, 100cqh * var(--aspect)) }
.frame > svg { position: absolute; inset: 0; width: 100%; height: 100%; overflow: visible }
