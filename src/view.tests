import ./sample

test "the screen lists the parts" {
  var session = ui.Session.new((80, 24))
  frame =
    session.render((edit provider) => with ui.View = edit provider { show(sample.cabinets()) })
  expect frame.text().contains("A Side, 34 1/2 × 23 1/4 ↔, 4")
}
