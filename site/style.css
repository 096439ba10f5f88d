@import "stet/look";
@import "./styles/drawing.css";
@import "./styles/planner.css";

/* The green of an old machine's paint. */
@palette { color: #14695f; gray: warm }

:root { --radius: 8px }
