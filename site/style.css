@import "stet/look";
@import "./styles/drawing.css";
@import "./styles/planner.css";
@import "./styles/form.css";
@import "./styles/card.css";

/* The green of an old machine's paint. */
@palette { color: #14695f; gray: warm }

:root {
  --radius: 8px;
  --good: light-dark(#17763f, #62d392);
  --bad: light-dark(#bb2d24, #ff8d85);
}
