/* The form's steps and fields. */
.form { display: grid; gap: .7rem; min-width: 0 }
.form > hgroup > * { margin: 0 }
.form h1 { font-size: 1.3rem }
.form [role=tab] { flex: 1; justify-content: center }
.form [role=tabpanel] { min-width: 0; margin: 0; padding: 0 }

.steps { gap: .3rem }
.steps > li { align-items: start; gap: 0; padding: 0 }
.steps > li > button { margin-top: .7rem }
.steps > li:has(.selected) { border-color: var(--primary-text); box-shadow: 0 0 0 1px var(--primary-text) }
.step-row { flex: 1; min-width: 0 }

.step {
  position: relative;
  display: flex;
  align-items: center;
  gap: .6rem;
  width: 100%;
  padding: .3rem .3rem .3rem .2rem;
  border-radius: 7px;
  text-align: start;
}

.step:hover[aria-expanded=false] { background: var(--muted) }
.step-words { flex: 1; display: grid; line-height: 1.3 }
.step-words small { color: var(--muted-foreground) }

.step-number {
  display: grid;
  place-items: center;
  flex: none;
  width: 1.7rem;
  height: 1.7rem;
  border-radius: 50%;
  background: color-mix(in srgb, var(--good) 16%, transparent);
  color: var(--good);
  font-size: .85rem;
  font-weight: 700;
}

.faulty .step-number { background: var(--bad); color: var(--background) }
.step-row.faulty .step > svg:not(.thumbnail) { color: var(--bad) }
.step-row.affected .step-number { border: 1.5px dashed var(--bad); background: none; color: var(--bad) }

/* A wash runs down the steps that have just been checked again. */
.sweep { position: absolute; inset: 0; border-radius: inherit; background: var(--primary); opacity: 0; pointer-events: none }
@keyframes sweep { 25% { opacity: .2 } }
@media (prefers-reduced-motion: no-preference) {
  .sweep { animation: sweep .6s ease-out }
}

.recheck-note { min-height: 1.3rem; margin: .3rem 0; color: var(--muted-foreground); font-size: .85rem; text-align: end }
.add-step { display: grid; grid-template-columns: repeat(4, 1fr); gap: .4rem }
.add-step button { gap: .2rem; padding-inline: .3rem }

.step-editor { display: grid; gap: .4rem; padding: .2rem .6rem .4rem 0 }
.step-editor > footer { display: flex; flex-wrap: wrap; align-items: center; justify-content: space-between }
.step-editor > footer label { font-size: .85rem; font-weight: 400 }
.step-editor > footer button { margin-inline-start: auto }

.fields { display: flex; align-items: end; gap: .5rem }
.fields > label { flex: 1; min-width: 0 }
.fields > label > input { width: 100%; min-width: 0 }
.fields > label, .size-field, .end-field, .facing-field { display: grid; gap: .2rem }
.size-field .input { align-items: center; gap: .15rem; padding-inline: .45rem }
.size-field input { width: 100%; min-width: 0; padding-inline: 0; font-variant-numeric: tabular-nums }
.size-field .input .muted { font-size: .75rem; font-weight: 400 }
.size-field:has(:invalid) .input { border-color: var(--bad) }
.caption { color: var(--muted-foreground); font-size: .8rem; font-weight: 400; white-space: nowrap }

.materials { display: grid; grid-template-columns: 1fr 1fr; gap: .4rem }
.materials label { display: flex; align-items: center; padding: .55rem .7rem; border: 1px solid var(--border); border-radius: var(--radius); background: var(--card) }
.materials label:has(:checked) { border-color: var(--primary-text) }

.materials label::after {
  content: "";
  flex: none;
  width: 2rem;
  height: .9rem;
  margin-inline-start: auto;
  border-radius: 2px;
  background: linear-gradient(#0005, #fff9 35%, #0000 55%, #0006), var(--metal);
}

.sections { display: grid; gap: .4rem; margin: 0; padding: 0; list-style: none }
.sections li { margin: 0 }
.sections .step-number { margin-bottom: .2rem }
.sections li:not(:first-child) .sizes .caption { display: none }
.section-threads { display: flex; flex-wrap: wrap; gap: .3rem .5rem; margin: .3rem 2.5rem .3rem 2.2rem }
.thread-fields { display: flex; align-items: end; gap: .5rem }
.thread-fields:has(:checked) { width: 100% }
.thread-fields > label:first-child { flex: none; font-size: .85rem; font-weight: 400 }
.thread-fields:has(:checked) > label:first-child { width: 7.6rem; margin-bottom: .4rem }
.thread-fields .size-field { flex: 0 1 6rem; min-width: 0 }

/* On a phone there's room for a section's sizes, or for their units, but not for both. */
@media (width < 28rem) {
  .sections .input .muted { display: none }
  .sections .sizes { gap: .3rem }
  .section-threads { margin-inline-start: 2rem }
  .thread-fields { flex-wrap: wrap; row-gap: 0 }
  .thread-fields:has(:checked) > label:first-child { width: 100% }
}

.toolbar { display: flex; flex-wrap: wrap; gap: .1rem; margin-inline: -.4rem }
.toolbar .end { margin-inline-start: auto }

/* A touch screen's buttons are larger, and would need a second row on a phone. */
@media (width < 28rem) {
  .toolbar > .small:not(.icon) { padding-inline: .4rem }
}

.limits > section { display: flex; flex-wrap: wrap; align-items: start; gap: .8rem 2rem }
.limits > section > hgroup { flex: 0 1 17rem }
.limit-fields { flex: 1 1 20rem; display: grid; grid-template-columns: repeat(auto-fill, minmax(9.5rem, 1fr)); gap: .8rem; margin: 0 }
.limits > section { border-top: 1px solid var(--border) }
