@import "stet/look";
@import "./styles/page.css";
@import "./styles/orchard.css";

@palette { color: #3f6b35; gray: warm }
