import ./samples { m12 }

test "a fault is the same one whatever its sizes and its reason" {
  expect Fault.short_contact(4, 20, none).is_among([:short_contact(0, 30, 1.5)])
  expect not Fault.short_contact(4, 20, none).is_among([:empty_jaws, :jaws_on_thread(m12, 4)])
}

test "metal that's too thin for the chuck is the same fault as metal that's too wide for it" {
  expect Fault.too_thin_to_grip(3).is_among([:too_wide_to_grip(90)])
  expect not Fault.too_thin_to_grip(3).is_among([:too_wide_for_spindle(90)])
}
