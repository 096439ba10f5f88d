import test_tabs { css, open_tab }

with test_tabs

test "each step is listed with the shape that it leaves" {
  tab = open_tab("/")
  expect tab.texts(css(".step-words"))[..5] == [
    "Grip end A 25 mm into the chuck",
    "Face end B 1 mm off",
    "Drill Ø6 36 mm deep from end B",
    "Turn to Ø12 for 28 mm from end B",
    "Grip end B 24 mm into the chuck",
  ]

  expect tab.count(css(".thumbnail")) == 9
  expect tab.count(css(".steps li:nth-child(3) .outside")) == 1
  expect tab.count(css(".steps li:nth-child(4) .outside")) == 2
}
