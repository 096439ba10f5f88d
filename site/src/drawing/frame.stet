// Turns millimeters into the units of a drawing.
import ../rules/measure { End, Mm, Span }
import ../rules/shape { Ring, merged }

pub data Box { x: F64, y: F64, width: F64, height: F64 }

pub fn Box.right(self) -> F64 { @x + @width }

pub fn Box.middle(self) -> F64 { @x + @width / 2.0 }

// `left` is the end of the bar that's drawn on the left, and `axis` is the height of its center.
pub data Frame { span: Span, left: End, start: F64, axis: F64, scale: F64 }

// Centers a bar in `room`, as large as it fits. Lengths and diameters share one scale.
pub fn Frame.fit(span: Span, diameter: Mm, left: End, room: Box) -> Frame {
  length = max(F64(span.length()), 1.0)
  scale = min(room.width / length, room.height / max(F64(diameter), 1.0))
  start = room.middle() - length * scale / 2.0
  Frame { span, left, start, axis: room.y + room.height / 2.0, scale }
}

pub fn Frame.x(self, at: Mm) -> F64 {
  @start + @size(if @left == :a { at - @span.from } else { @span.to - at })
}

pub fn Frame.size(self, length: Mm) -> F64 { F64(length) * @scale }

pub fn Frame.radius(self, diameter: Mm) -> F64 { @size(diameter) / 2.0 }

// The outline of a cylinder, seen from the side.
pub fn Frame.box(self, span: Span, diameter: Mm) -> Box {
  x = min(@x(span.from), @x(span.to))
  Box { x, y: @axis - @radius(diameter), width: @size(span.length()), height: @size(diameter) }
}

pub type Half = upper | lower

pub fn Frame.y(self, diameter: Mm, half: Half) -> F64 {
  if half == :upper { @axis - @radius(diameter) } else { @axis + @radius(diameter) }
}

// A path around the walls of some rings, as they'd look if the bar were sawn along its axis.
pub fn Frame.walls(self, rings: [Ring], half: Half) -> Text {
  rings
    .map(ring => {
      box = @box(ring.span, ring.diameter)
      (inner, outer) = (@y(ring.bore, half), @y(ring.diameter, half))
      "M{short(box.x)} {short(inner)}H{short(box.right())}V{short(outer)}H{short(box.x)}Z"
    })
    .join("")
}

// A path that leaves the axis, follows the outside of some rings, and returns at each gap.
pub fn Frame.profile(self, rings: [Ring], half: Half) -> Text {
  var path = ""
  for i, ring in rings {
    is_first = i == 0 or rings[i - 1].span.to != ring.span.from
    is_last = rings.get(i + 1)?.span.from != ring.span.to
    if is_first { path += "M{short(@x(ring.span.from))} {short(@axis)}" }
    path += "V{short(@y(ring.diameter, half))}H{short(@x(ring.span.to))}"
    if is_last { path += "V{short(@axis)}" }
  }

  path
}

pub fn short(number: F64) -> Text { number.to_fixed(1) }

// The rings as they look from outside, leaving out their bores and threads.
pub fn outsides(rings: [Ring]) -> List<Ring> {
  merged(rings.map(ring => Ring { span: ring.span, diameter: ring.diameter, bore: 0 }))
}

// The rings with the teeth of their threads taken off.
pub fn cores(rings: [Ring]) -> List<Ring> {
  rings.map(ring => Ring {
    span: ring.span,
    diameter: ring.core_diameter(),
    bore: ring.core_bore(),
  })
}

// The holes, as if they were solid.
pub fn bores(rings: [Ring]) -> List<Ring> {
  holes = rings.filter(ring => ring.bore > 0)
  merged(holes.map(ring => Ring { span: ring.span, diameter: ring.bore, bore: 0 }))
}
