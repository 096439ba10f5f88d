// The lines and figures that go around a drawing of the bar.
import ../rules/measure { End, mm }
import ../rules/shape { Ring, Shape }
import ./frame { Frame, bores, outsides }
import ./labels { place_labels, thread_lines }
import ./teeth { teeth_on }

// A chain of dimensions at the height `y`, with each stretch's length, diameter, bore and threads
// under it.
pub view Dimensions(rings: [Ring], frame: Frame, y: F64, width: F64) {
  <g class="dimensions">
    for i, label in place_labels(rings, frame, width) key i {
      (box, ring) = (label.box, label.ring)
      top = box.y + box.height + 5.0
      <path class="witness" d="M{box.x} {top}V{y + 5.0}M{box.right()} {top}V{y + 5.0}"/>
      <path class="rule" d="M{box.x} {y - 5.0}v10m0 -5H{box.right()}m0 -5v10"/>
      <path class="witness" d="M{box.middle()} {y}L{label.x} {y + 16.0}"/>
      <text class="dimension" y={y + 34.0}>
        <tspan x={label.x} class="diameter">"Ø{mm(ring.diameter)}"</tspan>
        " "
        <tspan x={label.x} dy="1.25em">"× {mm(ring.span.length())}"</tspan>
        if ring.bore > 0 {
          " " <tspan x={label.x} dy="1.25em">"bore {mm(ring.bore)}"</tspan>
        }
        for line in thread_lines(ring) {
          " " <tspan x={label.x} dy="1.25em" class="diameter">{line}</tspan>
        }
      </text>
    }
  </g>
}

// The center line, with each end's letter on it.
pub view Axis(shape: Shape, frame: Frame) {
  box = frame.box(shape.span(), 0)

  <path class="axis" d="M{box.x - 14.0} {frame.axis}H{box.right() + 14.0}"/>
  <EndLetter end={frame.left} x={box.x - 26.0} y={frame.axis}/>
  <EndLetter end={frame.left.other()} x={box.right() + 26.0} y={frame.axis}/>
}

view EndLetter(end: End, x: F64, y: F64) {
  <g class="end-letter" transform="translate({x} {y})">
    <circle r="13"/>
    <text dy="0.35em">{end.letter}</text>
  </g>
}

// The finished part's outline, which shows where it lies in the bar.
pub view Ghost(rings: [Ring], frame: Frame) {
  line = frame.profile(outsides(rings), :upper)
    + frame.profile(outsides(rings), :lower)
    + frame.profile(bores(rings), :lower)
  (outer, inner) = (teeth_on(rings, :outside), teeth_on(rings, :inside))
  roots = outer.map(it => it.root_line(frame, :upper))
    + (outer + inner).map(it => it.root_line(frame, :lower))

  <path class="ghost-edge" d={line}/>
  <path class="ghost-line" d={line}/>
  <path class="ghost-roots" d={roots.join("")}/>
}
