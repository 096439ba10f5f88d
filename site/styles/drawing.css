/* The drawings. They're light on dark, like a machine under its lamp. */
[data-material=aluminum] { --metal: #c3cbd3 }
[data-material=brass] { --metal: #d9ae4c }
[data-material=copper] { --metal: #d4875c }
[data-material=steel] { --metal: #949fab }
[data-material=stainless] { --metal: #b4b8b6 }

.drawing {
  --ground: #15232a;
  --ink: #dbe7ea;
  --chips: #ff8a3d;
  --jaws: #7f98a3;
  display: block;
  background: var(--ground);
}

.paints { position: absolute; width: 0; height: 0 }
.metal .body { fill: var(--metal) }
.chips { fill: var(--chips); fill-opacity: .45 }

.thumbnail { width: 5.5rem; flex: none; border-radius: 5px }
.thumbnail .chips { fill-opacity: .9 }
.grip-mark { fill: var(--jaws) }
