// The list of keys and marks.
part of view

const help_rows: List<(Text, Text)> = [
  ("1 2 3 4", "show the parts, the stock, the attempts or the cuts"),
  ("5", "show the materials and what to buy; e renames one"),
  ("↑ ↓", "choose a row"),
  ("a e d", "add, edit or delete a part or a row of stock"),
  ("← →", "choose a panel, such as the second door"),
  ("[ ]", "go to another sheet"),
  ("m", "move the panel: arrows, and then Enter, or p to pin it"),
  ("H J K L", "while moving, slide to the next edge, as Shift-arrows do"),
  ("t", "turn it, if its grain allows"),
  ("p", "pin it where it is, or unpin it"),
  ("r", "repack whatever isn't pinned; press again for another try"),
  ("u U", "undo and redo"),
  ("z", "zoom in on one sheet"),
  ("o", "set the units, the blade, the smallest offcut and the trim"),
  ("s", "save the job, its cut list and the stock that's left"),
  ("q", "quit"),
  ("", ""),
  ("↔ ↕ ·", "grain along a part's length, along its width, or either"),
  ("[A1] {drawing.pin_mark}", "the chosen panel, and a pin"),
  ("··· ░░░", "an offcut that's worth keeping, and scrap"),
]

fn help_dialog(edit app: App) {
  ui.dialog("help", "Keys: Esc closes this", width: :fixed(72), () => {
    for (keys, meaning) in help_rows {
      ui.row(() => {
        ui.label(keys, style: key_style, width: :fixed(9))
        ui.label(meaning)
      })
    }

    if ui.is_pressed(:escape) or ui.is_pressed(:char('?')) or ui.is_pressed(:char('q')) {
      app.cancel()
    }
  })
}
