// The dialog that shows a form.
part of view

fn form_dialog(edit app: App, editing: Editing) {
  ui.dialog("form", editing.form.title, width: :fixed(64), () => {
    var is_submitted = false
    for field in editing.form.fields {
      label = field.question.label
      ui.row(() => {
        style = if ui.has_focus(label) { key_style } else { Style {} }
        ui.label(label, style: style, width: :fixed(15))
        var answer = field.answer
        match edit answer {
          :typed(text) => if ui.text_input(label, edit text, placeholder: field.hint) {
            is_submitted = true
          }
          :chosen(choices, choice) => ui.tabs(label, choices.map(title => title[..]), edit choice)
        }

        if not field.offers.is_empty() {
          ui.label(" ↑↓ pick", style: style)
          if ui.has_focus(label) {
            if ui.is_pressed(:up) { answer = field.next_offer(false) }
            if ui.is_pressed(:down) { answer = field.next_offer(true) }
          }
        }

        if answer != field.answer { app.answer(field.question, answer) }
      })
    }

    ui.text(editing.problem, style: alarming)
    hints("Tab next|←→ choose|Ctrl-U clear|Enter accept|Esc cancel")
    if ui.is_pressed(:escape) { app.cancel() }
    if ui.is_pressed(:enter) { is_submitted = true }
    if is_submitted and app.submit() is some(question) { ui.focus(question.label) }
  })
}
