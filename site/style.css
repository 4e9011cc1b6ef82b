@import "stet/look";
@import "./styles/page.css";
@import "./styles/orchard.css";
@import "./styles/saw.css";
@import "./styles/cards.css";
@import "./styles/tags.css";
@import "./styles/loom.css";
@import "./styles/dialogs.css";

@palette { color: #3f6b35; gray: warm }
