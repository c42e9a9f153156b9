import ../src/samples { bracket, post }

test "a bracket is drawn with its tie in red and its prop in blue" {
  design = Design { name: "A & B", lattice: bracket(), frame: struts.grow(bracket(), 820) }
  svg = draw([[design]]).text()
  expect svg.contains("A &amp; B: 2 of 2 struts")
  expect svg.contains(`stroke="#c4553b" stroke-width="13"`)
  expect svg.contains(`stroke="#35618f" stroke-width="11.6"`)
}

test "a braced frame is drawn beside its twin, with its idle brace in gray" {
  bare = Design { name: "Bare", lattice: post(), frame: struts.grow(post(), 1000) }
  braced = Design {
    name: "Braced",
    lattice: post(),
    frame: struts.grow(post(), 1000, bracing: 0.1),
  }

  svg = draw([[bare, braced]]).text()
  expect svg.contains("Bare: 1 of 2 struts") and svg.contains("Braced: 2 of 2 struts")
  expect svg.contains(`<line x1="60" y1="210" x2="60" y2="90"`)
  expect svg.contains(`<line x1="640" y1="210" x2="640" y2="90"`)
  expect svg.count(`stroke="#b5ada0"`) == 1
}
