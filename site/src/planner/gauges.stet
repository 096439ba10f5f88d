// The figures under the drawing, which show how near a step comes to the shop's limits.
import ../rules/approach { Approach }
import ../rules/limits { Limits }
import ../rules/measure { Mm, mm }
import ../rules/plan { Step }
import ../rules/stage { Stage }

pub view Gauges(step: Step, stage: Stage, limits: Limits) {
  work = stage.last_held()

  <dl class="gauges">
    if work.hold is some(hold) and hold.seat(work.shape, limits) is some(seat) {
      out = max(hold.outward(work.shape.span()).to, 0)
      allowed = limits.overhang(seat.diameter, hold.has_tailstock)
      <Gauge
        name="In the jaws"
        value="{mm(seat.contact)} mm of Ø{mm(seat.diameter)}"
        limit="at least {mm(limits.least_contact)} mm"
        is_over={seat.contact < limits.least_contact}
      />
      <Gauge
        name="Out of the jaws"
        value="{mm(out)} mm"
        limit="at most {mm(allowed)} mm"
        is_over={out > allowed}
      />
      if stage.approach(step, limits) is some(approach) {
        <ToolGauge step={step} approach={approach} limits={limits}/>
      }
    } else {
      <Gauge
        name="In the jaws"
        value="Nothing"
        limit="at least {mm(limits.least_contact)} mm"
        is_over
      />
    }
  </dl>
}

view ToolGauge(step: Step, approach: Approach, limits: Limits) {
  tool = if step.action is :tap(_, _) { "Tap" } else { "Drill" }
  (name, value, limit) = match approach {
    :must_clear_jaws(gap) =>
      ("Tool to jaws", gap_text(gap), "at least {mm(limits.jaw_clearance)} mm")
    :may_pass_jaws(gap) => ("Tool to jaws", gap_text(gap), "a {tool.lower_ascii()} may pass")
    :must_fit_spindle(diameter) =>
      ("{tool} in spindle", "Ø{mm(diameter)}", "at most Ø{mm(limits.spindle_bore)}")
  }

  <Gauge name={name} value={value} limit={limit} is_over={approach.fault(limits) is not none}/>
}

fn gap_text(gap: Mm) -> Text {
  if gap < 0 { "{mm(-gap)} mm inside" } else { "{mm(gap)} mm" }
}

view Gauge(name: Str, value: Str, limit: Str, is_over: Bool) {
  <div class="gauge" class.over={is_over}>
    <dt>{name}</dt>
    <dd><b>{value}</b>" "<small>{limit}</small></dd>
  </div>
}
