/* A job card is a sheet of paper, even in dark mode. */
.card-page {
  display: grid;
  grid-template-columns: minmax(0, 1fr) 19rem;
  align-items: start;
  gap: 1.5rem;
  width: 100%;
  max-width: 78rem;
  margin-inline: auto;
  padding: 1.5rem;
}

.card-page > aside { position: sticky; top: 4.5rem; display: grid; gap: .8rem }
.decision { padding: 1rem; border: 1px solid var(--border); border-radius: 12px; background: var(--card) }
.decision :is(h2, p) { margin: 0 }

.job-card {
  --paper: #fffaeb;
  --line: #d9cfae;
  --alarm: var(--bad);
  --faint-ink: #675f49;
  --muted-foreground: var(--faint-ink);
  color-scheme: light;
  padding: 1.5rem 1.8rem;
  border: 1px solid var(--line);
  border-radius: 4px;
  background: var(--paper);
  color: #26231a;
  box-shadow: 0 6px 24px #0000001a;
  print-color-adjust: exact;
}

.job-card > header { display: flex; flex-wrap: wrap; align-items: center; justify-content: space-between; gap: 1rem }
.job-card :is(h1, hgroup p) { margin: 0; overflow-wrap: anywhere }
.job-card h1 { color: inherit; font-size: 1.9rem }

.job-card :is(h2, hgroup p, .facts dt) {
  color: var(--faint-ink);
  font-size: .75rem;
  font-weight: 700;
  letter-spacing: .08em;
  text-transform: uppercase;
}

.stamp {
  margin: 0 .4rem;
  padding: .2rem .9rem;
  border: 4px double;
  border-radius: 6px;
  color: #8a5d00;
  font-size: 1.25rem;
  font-weight: 800;
  letter-spacing: .12em;
  text-transform: uppercase;
  rotate: -5deg;
}

.stamp.approved { color: var(--good) }
.stamp:is(.returned, .lapsed) { color: var(--bad) }

.facts { display: flex; flex-wrap: wrap; gap: .6rem 2.2rem; margin: 1rem 0; padding: .8rem 0; border-block: 1px solid var(--line) }
.facts dd { margin: 0; overflow-wrap: anywhere }
.facts .note { width: 100%; white-space: pre-wrap }

.breaches { margin-block: 1rem; padding: .7rem 1rem; border: 2px solid var(--bad); border-radius: 6px; color: var(--bad) }
.breaches ul { margin: .3rem 0 0 }

.part { display: flex; flex-wrap: wrap; align-items: center; gap: 1rem; margin-bottom: 1rem }
.part > .scene { --ground: var(--paper); --ink: #26231a; --faint-ink: #675f49; flex: 1 1 22rem; width: 0 }
.part ol { margin: .4rem 0 0; font-variant-numeric: tabular-nums }

.operations { margin: .4rem 0 0; padding: 0; list-style: none }
.operations > li { display: flex; flex-wrap: wrap; align-items: center; gap: .4rem .7rem; margin: 0; padding: .45rem 0; border-top: 1px solid var(--line); break-inside: avoid }
.operations .step-words { min-width: 8rem }
.operations .gauges { display: grid; grid-template-columns: 1.2fr 1.1fr 1fr; gap: .5rem; flex: 0 1 22rem; font-size: .85rem }
.operations .gauge :is(dt, small) { font-size: .72rem }

@media screen and (width < 60rem) {
  .card-page { grid-template-columns: minmax(0, 1fr); padding: .8rem }
  .card-page > aside { position: static }
  .job-card { padding: 1rem }
}

@media print {
  .card-page { display: block; padding: 1rem 0 0 }
  .card-page > aside { display: none }
  .job-card { --paper: white; padding: 0; border: 0; box-shadow: none }
}
