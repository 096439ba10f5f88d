/* The drawings. They're light on dark, like a machine under its lamp. */
[data-material=aluminum] { --metal: #c3cbd3 }
[data-material=brass] { --metal: #d9ae4c }
[data-material=copper] { --metal: #d4875c }
[data-material=steel] { --metal: #949fab }
[data-material=stainless] { --metal: #b4b8b6 }

.drawing {
  --ground: #15232a;
  --ink: #e4eef0;
  --faint-ink: #9bb2b9;
  --chips: #ff8a3d;
  --ghost: #6fe6ff;
  --alarm: #ff7b72;
  --jaws: #7f98a3;
  display: block;
  background: var(--ground);
}

.paints { position: absolute; width: 0; height: 0 }
.scene { width: 100%; font-size: 16px; text-anchor: middle; font-variant-numeric: tabular-nums }

.metal .body { fill: var(--metal) }
.thread .shade { fill: black; opacity: .4 }
.thread .turns { stroke: black; stroke-width: 1.6; opacity: .45 }
.tapped .turns { stroke: var(--metal); stroke-width: 1.4; opacity: .5 }
.offcut { opacity: .35 }
.ghost-edge { fill: none; stroke: var(--ground); stroke-width: 3; opacity: .45 }
.ghost-line { fill: none; stroke: var(--ghost); stroke-width: 1.4; stroke-dasharray: 6 4 }
.ghost-roots { stroke: var(--ghost); stroke-width: .7; stroke-dasharray: 2 3 }

.thumbnail { width: 5.5rem; flex: none; border-radius: 5px }
.thumbnail .chips { fill: var(--chips); opacity: .6 }
.grip-mark { fill: var(--jaws) }

.casting { fill: #2f4650; stroke: #49646f }
.chuck .bore, .socket { fill: #101b21 }
.chuck .far-side { fill: #1f3139 }
.jaw { fill: var(--jaws); stroke: #b5c8d0; stroke-linejoin: round }
.teeth { stroke: #2f4650; stroke-width: 5; stroke-dasharray: 2 7 }
.keep-out { fill: #ffd54a; opacity: .13 }
.chuck.faulty .jaw { fill: #c9524b; stroke: var(--alarm) }
.chuck.faulty .keep-out { fill: var(--alarm); opacity: .25 }

.tool .shank { fill: #5d737d; stroke: #93a9b2 }
.tool .insert { fill: #ffd54a; stroke: #8a6d10; stroke-linejoin: round }
.tool .screw, .tool .flute { fill: #2f4650 }
.at-depth { opacity: .7 }

.swarf path { fill: none; stroke: var(--metal); stroke-width: 1.6; stroke-linecap: round; opacity: 0 }
@keyframes fly { from { opacity: 1 } to { translate: 0 -70px; rotate: 200deg } }
@media (prefers-reduced-motion: no-preference) {
  .swarf path { animation: fly .4s linear infinite }
}

.axis { stroke: var(--ink); stroke-dasharray: 18 4 3 4; opacity: .55 }
.end-letter circle { fill: var(--ground); stroke: var(--faint-ink) }
.end-letter text { fill: var(--ink); font-weight: 700 }

.dimensions path { fill: none; stroke: var(--faint-ink) }
.dimensions .witness { opacity: .35 }
.dimensions text { fill: var(--faint-ink) }
.dimensions .diameter, .dimensions .overall { fill: var(--ink); font-weight: 700 }

.fault-mark :is(path, ellipse) { fill: none; stroke: var(--alarm); stroke-width: 2 }
.fault-mark rect { fill: #ff3b30; fill-opacity: .25; stroke: var(--alarm); stroke-dasharray: 4 4 }
.fault-mark text { fill: var(--alarm); font-weight: 700 }

@media screen and (width < 40rem) {
  .scene { font-size: 20px }
}
