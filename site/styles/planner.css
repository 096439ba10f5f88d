/* The form is on the left, and its drawing and its problems stay in view on the right. */
.planner {
  display: grid;
  grid-template-columns: minmax(22rem, 27rem) minmax(0, 1fr);
  align-items: start;
  gap: 1rem 1.5rem;
  max-width: 88rem;
  margin-inline: auto;
  padding: 1rem 1.5rem 3rem;
}

.steps { margin: 0; padding: 0; list-style: none }

.step { display: flex; align-items: center; gap: .7rem; width: 100%; padding: .4rem; text-align: start }
.step-words { flex: 1; display: grid; line-height: 1.3 }
.step-words small { color: var(--muted-foreground) }

.step-number {
  display: grid;
  place-items: center;
  flex: none;
  width: 1.7rem;
  height: 1.7rem;
  border-radius: 50%;
  background: var(--muted);
  font-size: .85rem;
  font-weight: 700;
}

.viewer { overflow: hidden; border-radius: 12px; color: var(--ink) }
.viewer > header { display: flex; align-items: center; gap: .4rem; padding: .8rem 1rem .4rem 1.2rem }
.viewer hgroup { flex: 1; min-width: 0 }
.viewer hgroup > * { margin: 0 }
.viewer hgroup p, .viewer h2 small { color: var(--faint-ink); font-size: .9rem; font-weight: 400 }
.viewer h2 { color: inherit; font-size: 1.25rem }
.viewer button { border-color: #3b525c; background: #22353e; color: var(--ink) }
.viewer button:hover:enabled { background: #2f4650 }
