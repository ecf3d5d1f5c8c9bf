// What the screen shows, and what each key does.
import extra/term_ui as ui
import ./drawing
import ./gallery
import ./job { part_letter }
import ./plan { Plan }

pub fn show(plan: Plan) {
  ui.row(() => {
    ui.panel(
      "Parts",
      width: :fixed(40),
      height: :fill,
      () => for index, part in plan.job.parts {
        size = plan.job.settings.unit.show_size(part.length, part.width)
        ui.label("{part_letter(index)} {part.name}, {size} {part.grain.mark}, {part.quantity}")
      },
    )
    ui.canvas((edit frame) => {
      bounds = plan.sawings.map(sawing => sawing.sheet)
      gallery.draw(edit frame, bounds, 0, index => drawing.planned_sheet(plan, index, _ => :plain))
    })
  })

  if ui.is_pressed(:char('q'), help: "quit") { ui.quit() }
  ui.key_help()
}
