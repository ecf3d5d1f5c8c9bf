import ./fill
import ./sample

test "the screen lists the parts beside the sheets" {
  var session = ui.Session.new((80, 24))
  frame = session.render((edit provider) => with ui.View = edit provider {
    show(fill.complete(sample.cabinets(), []))
  })

  expect frame.text().contains("A Side, 34 1/2 × 23 1/4 ↔, 4")
    and frame.text().contains("Maple ply #1")
}
