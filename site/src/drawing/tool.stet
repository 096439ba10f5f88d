// The tool for a step, either waiting or partway through its cut.
import ../rules/measure { Mm }
import ../rules/plan { Step }
import ../rules/shape { Cut, Shape }
import ./frame { Frame }
import ./machine { Bit, Blade, Drill, Tap, ThreadingBit }

// The part of a cut that's done after `percent` of its time. Turning, drilling and threading feed
// along the bar, and the other cuts feed in toward its axis.
pub fn partway(step: Step, cut: Cut, shape: Shape, percent: Int) -> Cut {
  if step.action is :turn(_, _) | :drill(_, _) | :thread(_, _) | :tap(_, _) {
    return Cut {
      ..cut,
      span: cut.span.measured_from(step.end, 0, share(cut.span.length(), percent)),
    }
  }

  surface = first_touch(cut, shape)
  Cut { ..cut, diameter: surface - share(surface - cut.diameter, percent) }
}

fn share(length: Mm, percent: Int) -> Mm { (length * percent).div(100, :down) }

fn first_touch(cut: Cut, shape: Shape) -> Mm {
  shape.reached_by(cut).map(ring => ring.diameter).max() else cut.diameter
}

// A tool that isn't cutting waits clear of the metal, so that it doesn't hide what it has done.
pub view Tool(step: Step, cut: Cut, shape: Shape, frame: Frame, is_cutting: Bool) {
  box = frame.box(cut.span, cut.diameter)

  // A threading tool is wider than its point, so it waits clear of any shoulder too.
  top = if step.action is :thread(_, _) { shape.widest() } else { first_touch(cut, shape) }
  y = if is_cutting { box.y } else { frame.axis - frame.radius(top) - 5.0 }
  is_mirrored = step.end == frame.left
  (mouth, front) = if is_mirrored {
    (box.x - 46.0, box.right())
  } else {
    (box.right() + 46.0, box.x)
  }

  match step.action {
    :drill(_, _) | :tap(_, _) => <DrillOrTap
      step={step}
      x={if is_cutting { front } else { mouth }}
      y={frame.axis}
      radius={box.height / 2.0}
      is_mirrored={is_mirrored}
    />
    :groove(_, _, _) | :part_off(_) => <Blade slot={box} y={y}/>
    :thread(_, _) => <ThreadingBit x={front} y={y}/>
    else => <Bit x={front} y={y}/>
  }
  if is_cutting and shape.is_touched_by(cut) { <Swarf x={front} y={y}/> }
}

// A drill or a tap that passes between the jaws rests at its full depth, to show how far it goes.
// It's drawn faintly, so that the hole shows through it.
pub view DrillAtDepth(step: Step, cut: Cut, frame: Frame) {
  box = frame.box(cut.span, cut.diameter)

  <g class="at-depth">
    <DrillOrTap step={step} x={box.x} y={frame.axis} radius={box.height / 2.0} is_mirrored={false}/>
  </g>
}

view DrillOrTap(step: Step, x: F64, y: F64, radius: F64, is_mirrored: Bool) {
  if step.action is :tap(_, _) {
    <Tap x={x} y={y} radius={radius} is_mirrored={is_mirrored}/>
  } else {
    <Drill x={x} y={y} radius={radius} is_mirrored={is_mirrored}/>
  }
}

// Curls of metal that fly from the tool. The style sheet moves them.
view Swarf(x: F64, y: F64) {
  <g class="swarf" transform="translate({x} {y})">
    for i in 0..7 {
      <g transform="rotate({i * 17 - 95})">
        <path d="M0 0c4 -5 8 0 4 3s-1 7 4 4" style.animation-delay="{i * 170 % 400 - 400}ms"/>
      </g>
    }
  </g>
}
