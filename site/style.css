@import "stet/look";
@import "./styles/layout.css";
@import "./styles/scenery.css";
@import "./styles/creatures.css";
@import "./styles/stage.css";
@import "./styles/panel.css";
@import "./styles/maker.css";
@import "./styles/dialogs.css";
@import "./styles/small-screens.css";
@import "./styles/large-text.css";

@palette { color: #b4432f; gray: warm }

:root {
  --radius: 12px;
  --font-heading: "Iowan Old Style", "Palatino Linotype", Palatino, Georgia, "DejaVu Serif", serif;
  --night: #1d1638;
  --ink: #27172f;
  --paper: #fdf3dc;
  --faded: #7d5a48;
  --warm: #ffc24b;
  --cool: #7fdcff;
  --good: #23794d;
  --hurt: #d61f3e;
  --plaster: #ff9cec;
}
