// The outlines of a thread's teeth.
import ../rules/measure { Mm, Span }
import ../rules/shape { Ring, Side }
import ./frame { Frame, Half, short }

// A finer thread is drawn with teeth this far apart, since its own would run together.
const closest_teeth = 6.0

// A stretch of one thread. Its teeth stand on the diameter `root`, and reach to `crest`.
pub data Teeth { span: Span, pitch: Mm, root: Mm, crest: Mm }

pub fn teeth_on(rings: [Ring], side: Side) -> List<Teeth> {
  rings.filter_map(ring => {
    pitch = (try ring.thread_on(side)).pitch
    root = if side == :outside { ring.core_diameter() } else { ring.core_bore() }
    Teeth { span: ring.span, pitch, root, crest: ring.surface(side) }
  })
}

// A path around the teeth.
pub fn Teeth.outline(self, frame: Frame, half: Half) -> Text { @zigzag(frame, half, @root) }

// A path around the gaps between them.
pub fn Teeth.gaps(self, frame: Frame, half: Half) -> Text { @zigzag(frame, half, @crest) }

// A line along the roots, which is how an outline shows a thread.
pub fn Teeth.root_line(self, frame: Frame, half: Half) -> Text {
  box = frame.box(@span, 0)
  "M{short(box.x)} {short(frame.y(@root, half))}H{short(box.right())}"
}

// A line from each root to the axis, which leans as a right-hand thread does.
pub fn Teeth.turns(self, frame: Frame, half: Half) -> Text {
  (box, spacing) = (frame.box(@span, 0), @spacing(frame))
  (y, lean) = (frame.y(@root, half), spacing / 4.0)
  multiples(spacing, box.x, box.right() - lean)
    .map(x => "M{short(x)} {short(y)}L{short(x + lean)} {short(frame.axis)}")
    .join("")
}

fn Teeth.spacing(self, frame: Frame) -> F64 { max(frame.size(@pitch), closest_teeth) }

// The teeth are counted from the edge of the drawing, so those of two stretches line up, and they
// stay still as a thread is played.
fn Teeth.zigzag(self, frame: Frame, half: Half, base: Mm) -> Text {
  (box, spacing) = (frame.box(@span, 0), @spacing(frame))
  (root, crest) = (frame.y(@root, half), frame.y(@crest, half))
  var corners: List<F64> = [box.x]
  corners += multiples(spacing / 2.0, box.x, box.right())
  corners.push(box.right())

  edge = corners.map(x => {
    height = (x / spacing - (x / spacing).round()).abs() * 2.0
    "L{short(x)} {short(root + (crest - root) * height)}"
  })

  base_y = short(frame.y(base, half))
  "M{short(box.x)} {base_y}{edge.join("")}V{base_y}Z"
}

fn multiples(step: F64, above: F64, below: F64) -> List<F64> {
  var found = List<F64>(), next = ((above / step).floor() + 1.0) * step
  while next < below {
    found.push(next)
    next += step
  }

  found
}
