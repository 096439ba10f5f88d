// Draws metal in half section: the upper half from outside, and the lower half sawn open.
import ../rules/shape { Cut, Ring, Shape, Threading }
import ../rules/stage { Stage }
import ./frame { Box, Frame, Half, bores, cores, outsides }
import ./teeth { teeth_on }

// The paints that every drawing refers to. The page draws this once.
pub view Paints() {
  <svg class="paints" aria-hidden="true">
    <defs>
      <linearGradient id="sheen" x1="0" y1="0" x2="0" y2="1">
        <stop offset="0" stop-color="black" stop-opacity="0.5"/>
        <stop offset="0.2" stop-color="black" stop-opacity="0.05"/>
        <stop offset="0.42" stop-color="white" stop-opacity="0.7"/>
        <stop offset="0.62" stop-color="white" stop-opacity="0.05"/>
        <stop offset="1" stop-color="black" stop-opacity="0.22"/>
      </linearGradient>
      <linearGradient id="hollow" x1="0" y1="0" x2="0" y2="1">
        <stop offset="0" stop-color="black" stop-opacity="0.82"/>
        <stop offset="1" stop-color="black" stop-opacity="0.5"/>
      </linearGradient>
      <pattern
        id="hatch"
        width="8"
        height="8"
        patternUnits="userSpaceOnUse"
        patternTransform="rotate(45)"
      >
        <rect width="1" height="8" fill="black" opacity="0.35"/>
      </pattern>
      <pattern
        id="chips"
        width="7"
        height="7"
        patternUnits="userSpaceOnUse"
        patternTransform="rotate(-45)"
      >
        <rect width="7" height="7" fill="#ff8a3d" opacity="0.16"/>
        <rect width="1.6" height="7" fill="#ff8a3d" opacity="0.85"/>
      </pattern>
    </defs>
  </svg>
}

pub view Metal(rings: [Ring], frame: Frame) {
  solid = cores(rings)

  <g class="metal">
    <path
      class="body"
      d={frame.walls(outsides(solid), :upper) + frame.walls(outsides(solid), :lower)}
    />
    for i, ring in outsides(solid) key i {
      box = frame.box(ring.span, ring.diameter)
      <rect
        class="outside"
        x={box.x}
        y={box.y}
        width={box.width}
        height={box.height / 2.0}
        fill="url(#sheen)"
      />
    }
    for i, hole in bores(solid) key i {
      box = frame.box(hole.span, hole.diameter)
      <rect
        class="hole"
        x={box.x}
        y={frame.axis}
        width={box.width}
        height={box.height / 2.0}
        fill="url(#hollow)"
      />
    }
    <path class="section" d={frame.walls(solid, :lower)} fill="url(#hatch)"/>
    <Threads rings={rings} frame={frame}/>
  </g>
}

view Threads(rings: [Ring], frame: Frame) {
  (outer, inner) = (teeth_on(rings, :outside), teeth_on(rings, :inside))

  if not outer.is_empty() {
    <g class="thread">
      <path
        class="body"
        d={outer.map(it => it.outline(frame, :upper) + it.outline(frame, :lower)).join("")}
      />
      <path class="shade" d={outer.map(it => it.outline(frame, :upper)).join("")}/>
      <path class="turns" d={outer.map(it => it.turns(frame, :upper)).join("")}/>
    </g>
  }
  if not inner.is_empty() {
    <g class="tapped">
      <path class="turns" d={inner.map(it => it.turns(frame, :lower)).join("")}/>
      <path class="body" d={inner.map(it => it.outline(frame, :lower)).join("")}/>
    </g>
  }
}

// The metal that a cut takes from a shape. A hole doesn't show in the upper half.
pub view Chips(shape: Shape, cut: Cut, threading: Threading?, frame: Frame) {
  upper = if cut.side == :outside { taken(shape, cut, threading, frame, :upper) } else { "" }

  <path class="chips" d={upper + taken(shape, cut, threading, frame, :lower)} fill="url(#chips)"/>
}

fn taken(shape: Shape, cut: Cut, threading: Threading?, frame: Frame, half: Half) -> Text {
  thread = threading else return frame.walls(shape.reached_by(cut), half)
  teeth_on(shape.threaded_by(thread), thread.side).map(teeth => teeth.gaps(frame, half)).join("")
}

// A small picture of the shape after a step, with the chuck on the left.
pub view Thumbnail(stage: Stage, stock: Shape) {
  hold = stage.last_held().hold
  room = Box { x: 6.0, y: 12.0, width: 180.0, height: 72.0 }
  frame = Frame.fit(stock.span(), stock.widest(), hold?.end else :a, room)

  <svg class="thumbnail drawing" viewBox="0 0 192 96" aria-hidden="true">
    <Metal rings={stage.after.shape.rings} frame={frame}/>
    if stage.tool is some(cut) {
      <Chips shape={stage.before.shape} cut={cut} threading={stage.threading} frame={frame}/>
    } else if hold is some(grip) {
      width = max(frame.x(grip.face), 0.0)
      <path class="grip-mark" d="M0 0h{width}v8H0zM0 88h{width}v8H0z"/>
    }
  </svg>
}
