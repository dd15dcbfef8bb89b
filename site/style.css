@import "stet/look";
@import "./styles/page.css";
@import "./styles/art.css";
@import "./styles/welcome.css";
@import "./styles/board.css";
@import "./styles/stake.css";
@import "./styles/treats.css";
@import "./styles/review.css";
@import "./styles/chart.css";

/* These two override the files above, so they come last. */
@import "./styles/widths.css";
@import "./styles/contrast.css";

@palette { color: #6b46b8; gray: warm }
