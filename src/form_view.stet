// The dialog that shows a form.
part of view

fn form_dialog(edit app: App, editing: Editing) {
  ui.dialog("form", editing.form.title, width: :fixed(64), () => {
    var is_submitted = false
    for index, field in editing.form.fields {
      ui.row(() => {
        style = if ui.has_focus(field.label) { key_style } else { Style {} }
        ui.label(field.label, style: style, width: :fixed(15))
        var answer = field.answer
        match edit answer {
          :typed(text) => if ui.text_input(field.label, edit text, placeholder: field.hint) {
            is_submitted = true
          }
          :chosen(choices, choice) =>
            ui.tabs(field.label, choices.map(title => title[..]), edit choice)
        }

        if not field.offers.is_empty() {
          ui.label(" ↑↓ pick", style: style)
          if ui.has_focus(field.label) {
            if ui.is_pressed(:up) { answer = field.next_offer(false) }
            if ui.is_pressed(:down) { answer = field.next_offer(true) }
          }
        }

        if answer != field.answer { app.answer(index, answer) }
      })
    }

    ui.text(editing.problem, style: alarming)
    hints("Tab next|←→ choose|Ctrl-U clear|Enter accept|Esc cancel")
    if ui.is_pressed(:escape) { app.cancel() }
    if ui.is_pressed(:enter) { is_submitted = true }
    if is_submitted and app.submit() is some(field) { ui.focus(editing.form.fields[field].label) }
  })
}
