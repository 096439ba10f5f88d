// The lathe around the bar. The chuck is always on the left, and the tools come from above.
import ../rules/hold { Hold }
import ../rules/limits { Limits }
import ../rules/shape { Shape }
import ./frame { Box, Frame }

const chuck_radius = 158.0
const chuck_length = 96.0

// Anything this long runs off the edge of the drawing, however wide the window is.
const beyond = 3000.0

// `opening` is how far the jaws still are from the metal, as they close.
pub view Chuck(
  hold: Hold,
  shape: Shape,
  limits: Limits,
  frame: Frame,
  opening: F64,
  is_faulty: Bool,
  has_keep_out: Bool,
) {
  face = frame.x(hold.face)
  length = frame.size(limits.jaw_length)
  bore = min(frame.radius(limits.spindle_bore), chuck_radius - 30.0)
  seat = frame.radius(hold.seat(shape, limits)?.diameter else 0) + opening
  tread = (chuck_radius - 12.0 - seat) / 3.0
  stair = length / 3.0

  <g class="chuck" class.faulty={is_faulty} transform="translate({face} {frame.axis})">
    <rect class="bore" x={-length - beyond} y={-bore} width={beyond} height={bore * 2.0}/>
    <rect
      class="far-side"
      x={-length - chuck_length}
      y={-bore}
      width={chuck_length}
      height={bore * 2.0}
    />
    for flip in [1, -1] {
      <g transform="scale(1 {flip})">
        <rect class="casting" x={-length - beyond} y={bore} width={beyond} height="18"/>
        <rect
          class="casting"
          x={-length - chuck_length}
          y={bore}
          width={chuck_length}
          height={chuck_radius - bore}
          rx="5"
        />
        <rect
          class="socket"
          x={-length - 56.0}
          y={chuck_radius - 22.0}
          width="18"
          height="14"
          rx="2"
        />
        <path class="jaw" d="M0 {seat}v{tread}h{-stair}v{tread}h{-stair}v{tread}h{-stair}V{seat}Z"/>
        <path class="teeth" d="M0 {seat + 3.0}h{-length}"/>
      </g>
    }
    if has_keep_out {
      <rect
        class="keep-out"
        y={-chuck_radius}
        width={frame.size(limits.jaw_clearance)}
        height={chuck_radius * 2.0}
      />
    }
  </g>
}

pub view Tailstock(shape: Shape, frame: Frame) {
  <g class="tailstock" transform="translate({frame.box(shape.span(), 0).right()} {frame.axis})">
    <path class="jaw" d="M-8 0l42 -24h26v48h-26Z"/>
    <rect class="casting" x="60" y="-36" width={beyond} height="72" rx="5"/>
  </g>
}

// A turning or facing tool, with its tip at this point.
pub view Bit(x: F64, y: F64) {
  <g class="tool" transform="translate({x} {y})">
    <path class="shank" d="M3 -10l30 -5v-300h-30Z"/>
    <path class="insert" d="M0 0l2 -27l23 -3l-2 24Z"/>
    <circle class="screw" cx="12.5" cy="-16" r="3.5"/>
  </g>
}

// A threading tool, with the point of its V at this point.
pub view ThreadingBit(x: F64, y: F64) {
  <g class="tool" transform="translate({x} {y})">
    <path class="shank" d="M-15 -22h30v-300h-30Z"/>
    <path class="insert" d="M0 0l-16 -28h32Z"/>
    <circle class="screw" cy="-19" r="3.5"/>
  </g>
}

// A grooving or parting blade, as wide as `slot`, with its edge at the height `y`.
pub view Blade(slot: Box, y: F64) {
  <g class="tool">
    <rect class="shank" x={slot.x} y="0" width={slot.width} height={max(y, 0.0)}/>
    <rect class="insert" x={slot.x} y={y - 14.0} width={slot.width} height="14"/>
  </g>
}

// A twist drill with its point at `x`, which comes from the left if `is_mirrored`. Its shank
// runs off the drawing, however far the point has gone past the other edge.
pub view Drill(x: F64, y: F64, radius: F64, is_mirrored: Bool) {
  pitch = max(radius * 1.6, 9.0)
  point = radius * 0.6

  <g class="tool" transform="translate({x} {y}) scale({if is_mirrored { -1 } else { 1 }} 1)">
    <path class="shank" d="M0 0l{point} {-radius}H{beyond + x.abs()}v{radius * 2.0}H{point}Z"/>
    for turn in 0..12 {
      <path
        class="flute"
        d="M{point + pitch * F64(turn)} {radius}c{pitch / 2.0} 0 {pitch / 2.0} {-radius * 2.0} {pitch} {-radius * 2.0}h{pitch / 2.5}c{-pitch / 2.0} 0 {-pitch / 2.0} {radius * 2.0} {-pitch} {radius * 2.0}Z"
      />
    }
  </g>
}

// A tap, which is placed just as a drill is.
pub view Tap(x: F64, y: F64, radius: F64, is_mirrored: Bool) {
  (core, tooth) = (radius * 0.8, radius * 0.2)
  teeth = "l{tooth * 0.7} {tooth}l{tooth * 0.7} {-tooth}".repeat(14)

  <g class="tool tap" transform="translate({x} {y}) scale({if is_mirrored { -1 } else { 1 }} 1)">
    for flip in [1, -1] {
      <path
        class="shank"
        transform="scale(1 {flip})"
        d="M0 -1V{core}{teeth}H{beyond + x.abs()}V-1"
      />
    }
    <rect class="flute" y={-tooth} width={radius * 4.5} height={tooth * 2.0} rx={tooth}/>
  </g>
}
