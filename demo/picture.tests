import ../src/samples { bracket }

test "a bracket is drawn with its tie in red and its prop in blue" {
  design = Design { name: "A & B", lattice: bracket(), frame: struts.grow(bracket(), 820) }
  svg = draw([design]).text()
  expect svg.contains("A &amp; B: 2 of 2 struts")
  expect svg.contains(`stroke="#c4553b" stroke-width="13"`)
  expect svg.contains(`stroke="#35618f" stroke-width="11.6"`)
}
