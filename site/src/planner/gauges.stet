// The figures under the drawing, which show how near a step comes to the shop's limits.
import ../rules/cutting { may_pass_jaws }
import ../rules/hold { Hold }
import ../rules/limits { Limits }
import ../rules/measure { mm }
import ../rules/plan { Step }
import ../rules/shape { Cut }
import ../rules/stage { Stage }

pub view Gauges(step: Step, stage: Stage, limits: Limits) {
  // A piece that's parted off was last held before the cut.
  work = if stage.after.hold is none { stage.before } else { stage.after }

  <dl class="gauges">
    if work.hold is some(hold) and hold.seat(work.shape, limits) is some(seat) {
      out = max(hold.outward(work.shape.span()).to, 0)
      allowed = limits.overhang(seat.diameter, hold.has_tailstock)
      <Gauge
        name="In the jaws"
        value="{mm(seat.contact)} mm of Ø{mm(seat.diameter)}"
        limit="at least {mm(limits.least_contact)} mm"
        is_over={seat.contact < limits.least_contact}
      />
      <Gauge
        name="Out of the jaws"
        value="{mm(out)} mm"
        limit="at most {mm(allowed)} mm"
        is_over={out > allowed}
      />
      if stage.tool is some(cut) {
        <ToolGauge step={step} cut={cut} hold={hold} limits={limits}/>
      }
    } else {
      <Gauge
        name="In the jaws"
        value="Nothing"
        limit="at least {mm(limits.least_contact)} mm"
        is_over
      />
    }
  </dl>
}

view ToolGauge(step: Step, cut: Cut, hold: Hold, limits: Limits) {
  gap = hold.outward(cut.span).from
  may_pass = may_pass_jaws(step, hold)
  tool = if step.action is :tap(_, _) { "Tap" } else { "Drill" }

  if may_pass and -gap > limits.jaw_length {
    <Gauge
      name="{tool} in spindle"
      value="Ø{mm(cut.diameter)}"
      limit="at most Ø{mm(limits.spindle_bore)}"
      is_over={cut.diameter > limits.spindle_bore}
    />
  } else {
    <Gauge
      name="Tool to jaws"
      value={if gap < 0 { "{mm(-gap)} mm inside" } else { "{mm(gap)} mm" }}
      limit={
        if may_pass {
          "a {tool.lower_ascii()} may pass"
        } else {
          "at least {mm(limits.jaw_clearance)} mm"
        }
      }
      is_over={not may_pass and gap < limits.jaw_clearance}
    />
  }
}

view Gauge(name: Str, value: Str, limit: Str, is_over: Bool) {
  <div class="gauge" class.over={is_over}>
    <dt>{name}</dt>
    <dd><b>{value}</b>" "<small>{limit}</small></dd>
  </div>
}
