// The bars, steps and threads that many tests are built from.
import ./desk { Desk, Signature }
import ./examples { numbered }
import ./measure { Dimension, End, Mm, Span }
import ./plan { Action, Bar, Plan, Section }
import ./shape { Ring }
import ./thread { Thread }

pub const rod = Bar { material: :steel, diameter: 20, length: 70 }

pub const m10 = Thread { diameter: 10, pitch: 1.5 }
pub const m12 = Thread { diameter: 12, pitch: 1.75 }
pub const m16 = Thread { diameter: 16, pitch: 2 }

// This fills the jaws, under the starting limits.
pub const grip_a: (End, Action) = (:a, :grip(25, false))

// These leave end B ready for an M12 thread.
pub const shank: List<(End, Action)> = [grip_a, (:b, :turn(12, 25))]

pub fn ring(from: Mm, to: Mm, diameter: Mm, bore: Mm = 0) -> Ring {
  Ring { span: Span { from, to }, diameter, bore }
}

pub fn signed(steward: Str, note: Str = "") -> Signature {
  Signature { steward, note, at: Clock.now() }
}

// The desk on which this plan is card 1, and is waiting.
pub fn submitted(plan: Plan) -> Desk {
  var desk = Desk()
  _ = desk.submit(plan, Clock.now())
  desk
}

pub const nut = Plan {
  title: "Nut",
  member: "Ada",
  bar: Bar { material: :brass, diameter: 16, length: 12 },
  steps: numbered([(:a, :grip(10, false)), (:b, :drill(10.2, 12)), (:b, :tap(m12, 12))]),
  sections: [Section { length: 12, diameter: 16, bore: 10.2, tapped: m12 }],
}

pub const spacer = Plan {
  title: "Spacer",
  member: "Ada",
  bar: Bar { material: :steel, diameter: 20, length: 62 },
  steps: numbered([grip_a, (:b, :face_to(60))]),
  sections: [Section { length: 60, diameter: 20 }],
}

// The thread's run-out is 10 to 13.5 mm from end B.
pub const stud_bar = Bar { material: :steel, diameter: 20, length: 60 }
pub const stud: List<(End, Action)> = [grip_a, (:b, :turn(12, 20)), (:b, :thread(m12, 10))]

// The hole from end A reaches under the run-out, but not under the thread.
pub fn hollow_stud(bore: Dimension) -> Plan {
  Plan {
    title: "Hollow stud",
    member: "Ada",
    bar: stud_bar,
    steps: numbered(stud + [(:b, :grip(45, false)), (:a, :drill(bore, 49))]),
    sections: [
      Section { length: 40, diameter: 20, bore },
      Section { length: 9, diameter: 12, bore },
      Section { length: 1, diameter: 12 },
      Section { length: 10, diameter: 12, pitch: 1.75 },
    ],
  }
}
