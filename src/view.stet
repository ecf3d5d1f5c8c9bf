// What the screen shows, and what each key does.
import extra/term_ui as ui
import ./job { Job, part_letter }

pub fn show(job: Job) {
  ui.panel(
    "Parts",
    height: :fill,
    () => for index, part in job.parts {
      size = job.settings.unit.show_size(part.length, part.width)
      ui.label("{part_letter(index)} {part.name}, {size} {part.grain.mark}, {part.quantity}")
    },
  )
  if ui.is_pressed(:char('q'), help: "quit") { ui.quit() }
  ui.key_help()
}
