@import "stet/look";
@import "./styles/drawing.css";
@import "./styles/planner.css";
@import "./styles/form.css";
@import "./styles/card.css";

/* The green of an old machine's paint. */
@palette { color: #14695f; gray: warm }

:root {
  --radius: 8px;
  --good: light-dark(#17763f, #62d392);
  --bad: light-dark(#bb2d24, #ff8d85);
}

/* On the left, a toast doesn't cover the Submit button. */
.toasts { --toasts-inset: auto auto 1rem 1rem }
.shell > header nav .badge { border-radius: 1rem; background: #f5c451; color: #26231a; font-weight: 700 }

@media (width >= 60rem) {
  .shell > header { padding-inline: max(1.5rem, (100vw - 85rem) / 2) }
}

@media (width < 40rem) {
  .toasts { --toasts-inset: auto 1rem 5rem 1rem }
}
