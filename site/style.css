@import "stet/look";
@import "./styles/page.css";
@import "./styles/art.css";

@palette { color: #6b46b8; gray: warm }
