/* The form is on the left, and its drawing and its problems stay in view on the right. */
.planner {
  display: grid;
  grid-template-columns: minmax(22rem, 27rem) minmax(0, 1fr);
  align-items: start;
  gap: 1rem 1.5rem;
  width: 100%;
  max-width: 88rem;
  margin-inline: auto;
  padding: 1rem 1.5rem 3rem;
}

.viewer .scene { max-height: max(42dvh, 100dvh - 29rem) }
.viewer { flex: none; overflow: hidden; border-radius: 12px; color: var(--ink) }
.viewer > header { display: flex; align-items: center; gap: .4rem; padding: .8rem 1rem .4rem 1.2rem }
.viewer hgroup { flex: 1; min-width: 0 }
.viewer hgroup > * { margin: 0 }
.viewer hgroup p, .viewer h2 small { color: var(--faint-ink); font-size: .9rem; font-weight: 400 }
.viewer h2 { color: inherit; font-size: 1.25rem }
.viewer button { border-color: #3b525c; background: #22353e; color: var(--ink) }
.viewer button:hover:enabled { background: #2f4650 }
.viewer .play { min-width: 5.2rem }
.viewer div:has(> button[aria-label="Zoom in"]) { inset: .3rem 1rem auto auto }

.viewer > footer {
  display: flex;
  flex-wrap: wrap;
  justify-content: space-between;
  gap: .6rem 2rem;
  padding: .7rem 1.2rem;
  background: #1c2e36;
}

.gauges { display: flex; flex-wrap: wrap; gap: .4rem 2rem; margin: 0 }
.gauge { line-height: 1.3 }
.gauge :is(dt, small) { color: var(--faint-ink); font-size: .8rem; font-weight: 400 }
.gauge dd { display: grid; margin: 0 }
.gauge.over b { color: var(--alarm) }

.legend { margin: 0; padding: 0; list-style: none; color: var(--faint-ink); font-size: .8rem; line-height: 1.35 }
.legend li { margin: 0 }
.legend li::before { content: ""; display: inline-block; width: 1.2rem; height: .6rem; margin-inline-end: .5rem }
.legend.across { display: flex; flex-wrap: wrap; gap: .3rem 1.5rem }
.key-metal::before { background: var(--metal) }
.key-wrong::before { background: #ff3b3088 }
.key-chips::before { background: repeating-linear-gradient(45deg, var(--chips) 0 1.5px, #ff8a3d29 0 4px) }
.key-ghost::before { border: 1.5px dashed var(--ghost) }
.key-keep-out::before { background: #ffd54a44 }

.results {
  position: sticky;
  top: calc(var(--look-bars) + 1rem);
  display: flex;
  flex-direction: column;
  gap: .8rem;
  min-width: 0;
  max-height: calc(100dvh - var(--look-bars) - 2rem);
}

.findings { --tone: var(--bad); min-height: 5.5rem; overflow-y: auto; padding: .8rem; border: 1px solid var(--border); border-radius: 12px; background: var(--card) }
.findings.clean { --tone: var(--good) }
.findings > header { display: flex; flex-wrap: wrap; align-items: center; gap: .5rem; padding-inline-start: .4rem }
.findings > header > svg { width: 1.3rem; height: 1.3rem; color: var(--tone) }
.findings h2 { flex: 1; margin: 0; font-size: 1.1rem }
.findings ul { margin: 0; padding: 0; list-style: none }
.findings li { margin: .3rem 0 0 }

.finding { display: flex; align-items: baseline; justify-content: start; gap: .8rem; width: 100%; padding: .4rem; border-radius: 6px; text-align: start }
.finding:hover { background: var(--muted) }
.finding-place { flex: none; width: 6rem; color: var(--bad); font-size: .85rem; font-weight: 700 }
.omission .finding-place { color: var(--muted-foreground) }
.finding-words { display: grid; line-height: 1.35 }
.finding-words span { color: var(--muted-foreground) }

.suggestion {
  display: flex;
  flex-wrap: wrap;
  align-items: center;
  gap: .5rem;
  margin: .4rem 0 0;
  padding: .45rem .45rem .45rem .6rem;
  border-radius: var(--radius);
  background: color-mix(in srgb, var(--primary) 10%, transparent);
}

.suggestion > svg { color: var(--primary-text) }
.suggestion > button { border: 1px solid var(--primary-text); background: var(--card); color: var(--primary-text) }

.all-clear { margin: .2rem .4rem; color: var(--muted-foreground) }

/* In one column the drawing comes first, and stays in view while the form scrolls under it. */
@media (width < 60rem) {
  .planner { display: flex; flex-direction: column; align-items: stretch; padding: .6rem .6rem 2rem }
  .results { display: contents }
  .viewer { order: -1 }
  .viewer .scene { max-height: 28dvh }
  .viewer > header { padding: .5rem .6rem 0 .8rem }
  .viewer > footer { padding: .4rem .8rem }
  .viewer h2 { font-size: 1rem }
  .viewer :is(.legend:not(.across), h2 small) { display: none }
  .viewer div:has(> button[aria-label="Zoom in"]) { inset: .3rem auto auto .3rem; flex-direction: column }
  .viewer div:has(> button[aria-label="Zoom in"]) > [aria-disabled=true] { display: none }
  .gauges { gap: .2rem 1.2rem; font-size: .85rem }
  .finding { flex-direction: column; gap: 0 }
  .step-editor .fields { flex-wrap: wrap }
  .step-editor .size-field { min-width: 5.4rem }
}

/* The padding keeps fields out from under the drawing, and its own margin exempts the drawing. */
@media (width < 60rem) and (height >= 44rem) {
  .viewer { position: sticky; top: 3.25rem; z-index: 2; scroll-margin-top: -20rem }
  :root:has(.planner) { scroll-padding-top: 23rem }
}

/* Here the links are in the top bar, which is taller on a touch screen. */
@media (48rem < width < 60rem) and (height >= 44rem) {
  .viewer { top: var(--look-bars) }
}
