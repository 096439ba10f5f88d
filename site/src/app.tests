// The page as a whole.
import test_tabs { css, open_tab, role }
import ./helpers { enter, findings, open_with, start_from, verdict }
import ./rules/examples { numbered }
import ./rules/measure { Dimension, End, Mm }
import ./rules/plan { Action, Bar, Plan, Section }
import ./rules/thread { Thread }
import ./wording { step_title }

with test_tabs

test "the README's example goes from a blank plan to an approved card" {
  tab = open_tab("/")
  start_from(tab, "A blank plan")
  expect tab.texts(css(".viewer h2")) == ["Aluminum, Ø25 × 80 mm"]
  enter(tab, "What you're making", "Stepped pin")
  enter(tab, "Your name", "Ada")
  tab.click(role(:tab, "Steps"))
  expect tab.texts(css(".step-words")) == ["Grip end A 25 mm into the chuck"]
  tab.click(css(".add-step button", text: "Turn"))
  enter(tab, "Diameter", "20")
  enter(tab, "Length", "54")
  expect tab.is_visible("The tool comes to 1 mm from the jaws. It has to stay 3 mm clear.")
  enter(tab, "Length", "30")
  expect findings(tab) == ["There are no finished dimensions"]

  tab.click(role(:tab, "Finished part"))
  tab.click("Add a section")
  enter(tab, "Length of section 1", "50")
  tab.click("Add a section")
  enter(tab, "Length of section 2", "30")
  enter(tab, "Diameter of section 2", "20")
  expect verdict(tab) == ["The plan is clean"]

  tab.click("Submit to the steward")
  expect tab.texts(css(".job-card header")) == ["Lathe job card 1 Stepped pin Waiting"]
  enter(tab, "Steward's name", "Sam")
  tab.click("Approve")
  expect tab.texts(css(".stamp")) == ["Approved"]
  expect tab.is_visible("This job may go on the lathe, exactly as the card has it.")
}

test "the smallest and the largest sizes can be drawn at every step" {
  set_time_limit(120s)
  size: Dimension = each(0.01, 2000)
  bar = Bar { material: :copper, diameter: each(0.01, 2000), length: each(0.01, 2000) }
  steps = numbered([
    (:a, :grip(size, true)),
    (:b, :thread(Thread { diameter: size, pitch: 0.01 }, size)),
    (:a, :thread(Thread { diameter: 0.01, pitch: size }, size)),
    (:b, :tap(Thread { diameter: size, pitch: size }, size)),
    (:b, :groove(size, 0, size)),
    (:a, :drill(size, size)),
    (:b, :turn(size, size)),
    (:b, :face_to(size)),
    (:b, :part_off(size)),
    (:a, :face(size)),
  ])

  tab = open_with(Plan {
    bar,
    steps,
    sections: [Section { length: size, diameter: size, bore: 5 }],
  })

  for index, step in steps {
    tab.click("Step {index + 1}: {step_title(step)}")
    expect tab.count(css(".workpiece")) == 1
  }

  for name in ["Starting bar", "Finished part"] {
    tab.click(role(:tab, name))
    expect tab.count(css(".workpiece")) == 1
  }
}

test "the longest plan is checked, and takes no more steps" {
  set_time_limit(120s)
  var actions: List<(End, Action)> = [(:a, :grip(25, false))]
  for i in 0..58 { actions.push((:b, :groove(70, Mm(i * 2 + 1), 1))) }

  actions.push((:b, :grip(10, false)))
  bar = Bar { material: :steel, diameter: 80, length: 200 }
  tab = open_with(Plan { bar, steps: numbered(actions) })
  expect findings(tab)[0] == "Surface removed too early"
  expect tab.is_disabled("Add a step: Face") and tab.is_visible("A plan has room for 60 steps.")
}

test "clicking and typing at random breaks nothing" {
  set_time_limit(120s)
  tab = open_tab("/")
  tab.set_frame_rate(4)
  tab.run_random_steps(80)
}

test "an unknown address says so, and links to the form" {
  tab = open_tab(each("/nowhere", "/cards/abc"))
  expect tab.texts(css("h1")) == ["There's nothing at this address."]
  tab.click(css("main a", text: "Plan a job"))
  expect tab.address() == "/" and tab.is_visible("Submit to the steward")
}
