// The large drawings: the lathe at one step, and a part by itself.
import ../rules/approach { Approach }
import ../rules/fault { Fault }
import ../rules/hold { Hold }
import ../rules/limits { Limits }
import ../rules/measure { Span, mm }
import ../rules/plan { Step }
import ../rules/shape { Ring, Shape, Threading }
import ../rules/stage { Stage }
import ./dimensions { Axis, Dimensions, Ghost }
import ./frame { Box, Frame }
import ./labels { thread_lines }
import ./machine { Chuck, Tailstock }
import ./metal { Chips, Metal }
import ./tool { DrillAtDepth, Tool, partway }

const width = 880.0
const dimensions_y = 348.0

// There's always room for three lines in a label, and threads can make it five.
fn height(rings: [Ring]) -> F64 {
  more_lines = rings.filter(ring => ring.bore > 0).map(ring => thread_lines(ring).size).max() else 0
  440.0 + F64(more_lines) * 25.0
}

// Every step is drawn to the scale of the uncut bar, so that they can be compared. `percent` is
// how far the step has got, if it's being played.
pub view StepScene(
  step: Step,
  stage: Stage,
  stock: Shape,
  wanted: [Ring],
  limits: Limits,
  label: Str,
  percent: Int?,
) {
  hold = stage.last_held().hold
  approach = stage.approach(step, limits)
  room = Box { x: 220.0, y: 76.0, width: 540.0, height: 196.0 }
  frame = Frame.fit(stock.span(), stock.widest(), hold?.end else :a, room)
  (before, after) = (stage.before.shape, stage.after.shape)

  <svg
    class="scene drawing"
    viewBox="0 0 {width} {height(after.rings + wanted)}"
    role="img"
    aria-label={label}
  >
    if hold is some(grip) {
      <Chuck
        hold={grip}
        shape={before}
        limits={limits}
        frame={frame}
        opening={if stage.tool is none { F64(100 - (percent else 100)) / 4.0 } else { 0.0 }}
        is_faulty={stage.faults.any(is_at_jaws)}
        has_keep_out={has_keep_out(approach)}
      />
      if grip.has_tailstock { <Tailstock shape={before} frame={frame}/> }
    }
    <Workpiece step={step} stage={stage} approach={approach} frame={frame} percent={percent}/>
    <Ghost rings={wanted} frame={frame}/>
    <Axis shape={after} frame={frame}/>
    <Dimensions rings={after.rings} frame={frame} y={dimensions_y} width={width}/>
    for i, fault in stage.faults key i {
      <FaultMark fault={fault} hold={hold} shape={before} limits={limits} frame={frame}/>
    }
  </svg>
}

// The clearance from the jaws is marked at every step but one whose tool doesn't have to keep it.
pub fn has_keep_out(approach: Approach?) -> Bool { approach is none | some(:must_clear_jaws(_)) }

// A drill or a tap that goes into the chuck is left there, where any other tool is drawn clear.
table is_drawn_at_depth(approach: Approach?) -> Bool {
  some(:may_pass_jaws(gap))  => gap < 0
  some(:must_fit_spindle(_)) => true
  else                       => false
}

view Workpiece(step: Step, stage: Stage, approach: Approach?, frame: Frame, percent: Int?) {
  before = stage.before.shape
  cut = stage.tool.map(whole => partway(step, whole, before, percent else 100))
  threading = if cut is some(done) {
    stage.threading.map(whole => Threading { ..whole, span: whole.span.within(done.span) })
  } else {
    none
  }

  shown = if threading is some(done) {
    before.threaded(done)
  } else if cut is some(done) and percent is not none {
    before.without(done)
  } else {
    stage.after.shape
  }

  if step.action is :part_off(_) and percent is none and cut is some(done) {
    <g class="offcut"><Metal rings={before.without(done).rings} frame={frame}/></g>
  }
  <g class="workpiece"><Metal rings={shown.rings} frame={frame}/></g>
  if cut is some(done) {
    rests_at_depth = percent is none and is_drawn_at_depth(approach)
    if rests_at_depth { <DrillAtDepth step={step} cut={done} frame={frame}/> }
    <Chips shape={before} cut={done} threading={threading} frame={frame}/>
    if not rests_at_depth {
      <Tool step={step} cut={done} shape={before} frame={frame} is_cutting={percent is not none}/>
    }
  }
}

fn is_at_jaws(fault: Fault) -> Bool {
  match fault {
    :empty_jaws | :too_thin_to_grip(_) | :too_wide_to_grip(_) | :short_contact(_, _, _) => true
    :jaws_on_thread(_, _) | :drill_hits_spindle(_) => true
    :crushed_wall(_) | :too_wide_for_spindle(_) | :too_long_for_spindle(_) | :near_jaws(_) => true
    else => false
  }
}

view FaultMark(fault: Fault, hold: Hold?, shape: Shape, limits: Limits, frame: Frame) {
  match fault {
    :overhang(span, diameter, _) => if hold is some(grip) {
      allowed = limits.overhang(diameter, grip.has_tailstock)
      from = frame.x(grip.face) + frame.size(span.from)
      (limit, tip) = (from + frame.size(allowed), from + frame.size(span.length()))
      <g class="fault-mark">
        <rect x={limit} y="44" width={tip - limit} height={(frame.axis - 44.0) * 2.0}/>
        <path d="M{from} 37v14m0 -7H{tip}m0 -7v14"/>
        <text x={(from + tip) / 2.0} y="30">
          "{mm(span.length())} mm out, {mm(allowed)} allowed"
        </text>
      </g>
    }
    :severed(at, _) | :thin_wall(at, _, _) => <g class="fault-mark">
      <ellipse cx={frame.x(at)} cy={frame.axis} rx="24" ry={frame.radius(shape.widest()) + 14.0}/>
    </g>
    else => {}
  }
}

// A part with no lathe around it, with end A on the left. `wrong` marks where it misses `wanted`.
pub view PartScene(shape: Shape, label: Str, wanted: [Ring] = [], wrong: [Span] = []) {
  all = shape.rings + wanted
  span = Span {
    from: all.map(ring => ring.span.from).min() else 0,
    to: all.map(ring => ring.span.to).max() else 0,
  }

  widest = all.map(ring => ring.diameter).max() else 0
  frame = Frame.fit(span, widest, :a, Box { x: 90.0, y: 70.0, width: 700.0, height: 240.0 })
  whole = frame.box(shape.span(), 0)

  <svg class="scene drawing" viewBox="0 0 {width} {height(all)}" role="img" aria-label={label}>
    <g class="workpiece"><Metal rings={shape.rings} frame={frame}/></g>
    <Ghost rings={wanted} frame={frame}/>
    <Axis shape={shape} frame={frame}/>
    <Dimensions rings={shape.rings} frame={frame} y={dimensions_y} width={width}/>
    <g class="dimensions">
      <path class="rule" d="M{whole.x} 37v14m0 -7H{whole.right()}m0 -7v14"/>
      <text class="overall" x={whole.middle()} y="30">
        "{mm(shape.span().length())} mm overall"
      </text>
    </g>
    for i, place in wrong key i {
      box = frame.box(place, widest)
      <g class="fault-mark">
        <rect x={box.x} y={box.y - 10.0} width={box.width} height={box.height + 20.0}/>
      </g>
    }
  </svg>
}
