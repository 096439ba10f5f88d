// Plans to start from. The nozzle has a mistake on purpose, to show what the form finds.
import ./measure { End }
import ./plan { Action, Bar, Plan, Section, Step }
import ./thread { Thread }

pub fn numbered(actions: [(End, Action)]) -> List<Step> {
  List.filled_by(actions.size, i => Step { id: i + 1, end: actions[i].0, action: actions[i].1 })
}

pub const blank = Plan {
  bar: Bar { material: :aluminum, diameter: 25, length: 80 },
  steps: numbered([(:a, :grip(25, false))]),
}

pub const nozzle = Plan {
  title: "Hose nozzle",
  bar: Bar { material: :brass, diameter: 32, length: 70 },
  steps: numbered([
    (:a, :grip(25, false)),
    (:b, :face(1)),
    (:b, :drill(6, 36)),
    (:b, :turn(12, 28)),
    (:b, :grip(24, false)),
    (:a, :turn(24, 20)),
    (:a, :drill(14, 34)),
    (:a, :grip(18, false)),
    (:b, :groove(10, 6, 3)),
  ]),
  sections: [
    Section { length: 20, diameter: 24, bore: 14 },
    Section { length: 14, diameter: 32, bore: 14 },
    Section { length: 7, diameter: 32, bore: 6 },
    Section { length: 19, diameter: 12, bore: 6 },
    Section { length: 3, diameter: 10, bore: 6 },
    Section { length: 6, diameter: 12, bore: 6 },
  ],
}

pub const bushing = Plan {
  title: "Flanged bushing",
  bar: Bar { material: :aluminum, diameter: 30, length: 75 },
  steps: numbered([
    (:a, :grip(32, false)),
    (:b, :face(0.5)),
    (:b, :turn(20, 24)),
    (:b, :drill(12, 34)),
    (:b, :part_off(30.5)),
    (:b, :grip(20, false)),
    (:a, :face(0.5)),
  ]),
  sections: [
    Section { length: 6, diameter: 30, bore: 12 },
    Section { length: 24, diameter: 20, bore: 12 },
  ],
}

pub const shaft = Plan {
  title: "Idler shaft",
  bar: Bar { material: :steel, diameter: 20, length: 150 },
  steps: numbered([
    (:a, :grip(120, false)),
    (:b, :face(1)),
    (:b, :drill(3, 5)),
    (:a, :grip(25, true)),
    (:b, :turn(16, 100)),
    (:b, :turn(12, 35)),
    (:b, :groove(10.5, 8, 1.5)),
  ]),
  sections: [
    Section { length: 49, diameter: 20 },
    Section { length: 65, diameter: 16 },
    Section { length: 25.5, diameter: 12 },
    Section { length: 1.5, diameter: 10.5 },
    Section { length: 3, diameter: 12 },
    Section { length: 5, diameter: 12, bore: 3 },
  ],
}

pub const bolt = Plan {
  title: "M12 bolt",
  bar: Bar { material: :steel, diameter: 20, length: 80 },
  steps: numbered([
    (:a, :grip(25, false)),
    (:b, :turn(12, 25)),
    (:b, :thread(Thread { diameter: 12, pitch: 1.75 }, 21.5)),
    (:b, :part_off(33)),
  ]),
  sections: [
    Section { length: 8, diameter: 20 },
    Section { length: 3.5, diameter: 12 },
    Section { length: 21.5, diameter: 12, pitch: 1.75 },
  ],
}
