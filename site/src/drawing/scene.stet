// The large drawings: the lathe at one step, and a part by itself.
import ../rules/fault { Fault }
import ../rules/hold { Hold }
import ../rules/limits { Limits }
import ../rules/measure { Span, mm }
import ../rules/plan { Step }
import ../rules/shape { Cut, Ring, Shape }
import ../rules/stage { Stage }
import ./dimensions { Axis, Dimensions, Ghost }
import ./frame { Box, Frame }
import ./machine { Bit, Blade, Chuck, Drill, Tailstock }
import ./metal { Chips, Metal }

const width = 880.0
const height = 440.0
const dimensions_y = 348.0

// Every step is drawn to the scale of the uncut bar, so that they can be compared.
pub view StepScene(
  step: Step,
  stage: Stage,
  stock: Shape,
  wanted: [Ring],
  limits: Limits,
  label: Str,
) {
  hold = stage.after.hold else stage.before.hold
  room = Box { x: 220.0, y: 76.0, width: 540.0, height: 196.0 }
  frame = Frame.fit(stock.span(), stock.widest(), hold?.end else :a, room)
  (before, after) = (stage.before.shape, stage.after.shape)

  <svg class="scene drawing" viewBox="0 0 {width} {height}" role="img" aria-label={label}>
    if hold is some(grip) {
      <Chuck
        hold={grip}
        shape={before}
        limits={limits}
        frame={frame}
        is_faulty={stage.faults.any(is_at_jaws)}
      />
      if grip.has_tailstock { <Tailstock shape={before} frame={frame}/> }
    }
    if step.action is :part_off(_) and stage.tool is some(cut) {
      <g class="offcut"><Metal rings={before.without(cut).rings} frame={frame}/></g>
    }
    <g class="workpiece"><Metal rings={after.rings} frame={frame}/></g>
    if stage.tool is some(cut) {
      <Chips shape={before} cut={cut} frame={frame}/>
      <Tool step={step} cut={cut} shape={before} frame={frame}/>
    }
    <Ghost rings={wanted} frame={frame}/>
    <Axis shape={after} frame={frame}/>
    <Dimensions rings={after.rings} frame={frame} y={dimensions_y} width={width}/>
    for i, fault in stage.faults key i {
      <FaultMark fault={fault} hold={hold} shape={before} limits={limits} frame={frame}/>
    }
  </svg>
}

fn is_at_jaws(fault: Fault) -> Bool {
  match fault {
    :empty_jaws | :too_thin_to_grip(_) | :too_wide_to_grip(_) | :short_contact(_, _) => true
    :crushed_wall(_) | :too_wide_for_spindle(_) | :too_long_for_spindle(_) | :near_jaws(_) => true
    else => false
  }
}

// The tool waits just clear of the metal, so that it doesn't hide what it has done.
view Tool(step: Step, cut: Cut, shape: Shape, frame: Frame) {
  box = frame.box(cut.span, cut.diameter)
  widest = shape.reached_by(cut).map(ring => ring.diameter).max() else cut.diameter
  y = frame.axis - frame.radius(widest) - 5.0
  is_mirrored = step.end == frame.left

  match step.action {
    :drill(_, _) => <Drill
      x={if is_mirrored { box.x - 46.0 } else { box.right() + 46.0 }}
      y={frame.axis}
      radius={box.height / 2.0}
      is_mirrored={is_mirrored}
    />
    :groove(_, _, _) | :part_off(_) => <Blade slot={box} y={y}/>
    else => <Bit x={box.x} y={y}/>
  }
}

view FaultMark(fault: Fault, hold: Hold?, shape: Shape, limits: Limits, frame: Frame) {
  match fault {
    :overhang(span, diameter) => if hold is some(grip) {
      allowed = limits.overhang(diameter, grip.has_tailstock)
      from = frame.x(grip.face) + frame.size(span.from)
      (limit, tip) = (from + frame.size(allowed), from + frame.size(span.length()))
      <g class="fault-mark">
        <rect x={limit} y="44" width={tip - limit} height={(frame.axis - 44.0) * 2.0}/>
        <path d="M{from} 37v14m0 -7H{tip}m0 -7v14"/>
        <text x={(from + tip) / 2.0} y="30">
          "{mm(span.length())} mm out, {mm(allowed)} allowed"
        </text>
      </g>
    }
    :severed(at) | :thin_wall(at, _) => <g class="fault-mark">
      <ellipse cx={frame.x(at)} cy={frame.axis} rx="24" ry={frame.radius(shape.widest()) + 14.0}/>
    </g>
    else => {}
  }
}

// A part with no lathe around it, with end A on the left. `wrong` marks where it misses `wanted`.
pub view PartScene(shape: Shape, label: Str, wanted: [Ring] = [], wrong: [Span] = []) {
  all = shape.rings + wanted
  span = Span {
    from: all.map(ring => ring.span.from).min() else 0,
    to: all.map(ring => ring.span.to).max() else 0,
  }

  widest = all.map(ring => ring.diameter).max() else 0
  frame = Frame.fit(span, widest, :a, Box { x: 90.0, y: 70.0, width: 700.0, height: 240.0 })
  whole = frame.box(shape.span(), 0)

  <svg class="scene drawing" viewBox="0 0 {width} {height}" role="img" aria-label={label}>
    <g class="workpiece"><Metal rings={shape.rings} frame={frame}/></g>
    <Ghost rings={wanted} frame={frame}/>
    <Axis shape={shape} frame={frame}/>
    <Dimensions rings={shape.rings} frame={frame} y={dimensions_y} width={width}/>
    <g class="dimensions">
      <path class="rule" d="M{whole.x} 37v14m0 -7H{whole.right()}m0 -7v14"/>
      <text class="overall" x={whole.middle()} y="30">
        "{mm(shape.span().length())} mm overall"
      </text>
    </g>
    for i, place in wrong key i {
      box = frame.box(place, widest)
      <g class="fault-mark">
        <rect x={box.x} y={box.y - 10.0} width={box.width} height={box.height + 20.0}/>
      </g>
    }
  </svg>
}
