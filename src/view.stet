// What the screen shows, and what each key does.
//
// All of this runs again after every key, so it changes the state only inside a handler.
part attempts_view, cuts_view, form_view, help_view, moving_view, parts_view, stock_view

import extra/term_ui as ui
import extra/tui { Frame, Key, Run, Style }
import ./app { App, Attempt, Editing, Move, Notice, Tab }
import ./drawing { Picture }
import ./gallery
import ./geometry { Axis, Rect }
import ./inventory
import ./job { Job, part_letter }
import ./layout
import ./plan { Plan }
import ./steps { Step, all_steps }
import ./summary

const muted = Style { dim: true }
const bold = Style { bold: true }
const alarming = Style { color: :red, bold: true }
const key_style = Style { color: :cyan, bold: true }

table title_of(tab: Tab) -> Str {
  :parts    => "Parts"
  :stock    => "Stock"
  :attempts => "Attempts"
  :cuts     => "Cuts"
}

table hints_for(tab: Tab) -> Str {
  :parts    => "↑↓ part|←→ panel|m move|t turn|p pin|a add|e edit|d delete"
  :stock    => "↑↓ row|a add|e edit|d delete"
  :attempts => "↑↓ look at an attempt|Enter use it|d delete"
  :cuts     => "↓→ next cut|↑← cut before|[] sheet"
}

// `folder` is where the job is saved.
pub fn show(edit app: App, folder: Path) {
  // The keys come first, so that a table doesn't take the arrows from a panel that's being moved.
  handle_keys(edit app, folder)

  header(app)
  ui.with_size((columns, _) => ui.row(height: :fill, () => {
    ui.column(width: :fixed((columns * 3 / 8).clamp(42, 60)), () => {
      match app.tab {
        :parts => parts_table(edit app)
        :stock => stock_table(edit app)
        :attempts => attempts_table(edit app)
        :cuts => cuts_table(edit app)
      }

      unplaced_parts(app)
    })

    ui.canvas((edit frame) => match app.tab {
      :parts => if app.mode is :moving(move) {
        draw_move(edit frame, app, move)
      } else {
        draw_parts(edit frame, app)
      }
      :stock => draw_stock(edit frame, app)
      :attempts => draw_attempt(edit frame, app)
      :cuts => draw_cut(edit frame, app)
    })
  }))

  footer(app)
  match app.mode {
    :editing(editing) => form_dialog(edit app, editing)
    :helping => help_dialog(edit app)
    :quitting => quit_dialog(edit app, folder)
    :browsing | :moving(_) => {}
  }
}

fn quit_dialog(edit app: App, folder: Path) {
  ui.dialog("quit", "Save before you quit?", () => {
    hints("y save and quit|n don't save|Esc go back")
    if ui.is_pressed(:char('y')) and app.save(folder) { ui.quit() }
    if ui.is_pressed(:char('n')) { ui.quit() }
    if ui.is_pressed(:escape) { app.cancel() }
  })
}

fn handle_keys(edit app: App, folder: Path) {
  ui.intercept_keys(_ => {
    app.notice = none
    false
  })

  if app.mode is :moving(_) { return moving_keys(edit app) }
  common_keys(edit app, folder)
  match app.tab {
    :parts => parts_keys(edit app)
    :stock => stock_keys(edit app)
    :attempts => attempts_keys(edit app)
    :cuts => cuts_keys(edit app)
  }
}

fn header(app: App) {
  ui.row(() => {
    for index, tab in Tab.all {
      ui.label(
        " {index + 1} {title_of(tab)} ",
        style: if tab == app.tab { Style { ..key_style, reverse: true } } else { Style {} },
      )
    }

    ui.label(summary.one_line(app.plan()), style: bold, align: :right, width: :fill)
  })
}

fn footer(app: App) {
  if app.mode is :moving(move) {
    describe_move(app, move)
    return moving_hints(app)
  }

  if app.notice is some(notice) {
    show_notice(notice)
  } else {
    ui.text(match app.tab {
      :parts => describe_selection(app)
      :stock => describe_stock(app)
      :attempts => describe_attempt(app)
      :cuts => describe_cut(app)
    })
  }

  hints(hints_for(app.tab))
  ui.row(() => {
    hints("r repack|u undo|z zoom|o options|s save|? help|q quit")
    if app.has_unsaved_changes() {
      ui.label("unsaved", style: Style { color: :yellow }, align: :right, width: :fill)
    }
  })
}

fn show_notice(notice: Notice) {
  ui.text(notice.text, style: if notice.is_warning { alarming } else { Style { color: :green } })
}

// A row of keys and what they do, written as "a add|d delete".
fn hints(text: Str) {
  var runs = List<Run>()
  for hint in text.split('|') {
    (key, action) = hint.cut(' ')
    runs.push(Run { text: key, style: key_style })
    runs.push(Run { text: " {action else ""}  " })
  }

  tui.trim_row_end(edit runs)
  ui.styled_text(runs, wraps: false)
}

fn common_keys(edit app: App, folder: Path) {
  for index, tab in Tab.all {
    if ui.is_pressed(:char(Char(u8(49 + index)))) { app.switch_to(tab) }
  }

  if ui.is_pressed(:char('?')) { app.show_help() }
  if ui.is_pressed(:char('o')) { app.edit_settings() }
  if ui.is_pressed(:char('r')) { app.repack() }
  if ui.is_pressed(:char('u')) { app.undo() }
  if ui.is_pressed(:char('U')) { app.redo() }
  if ui.is_pressed(:char('z')) { app.is_zoomed = not app.is_zoomed }
  if ui.is_pressed(:char('s')) { _ = app.save(folder) }
  if ui.is_pressed(:char('q')) {
    if app.has_unsaved_changes() { app.ask_before_quitting() } else { ui.quit() }
  }
}

// The selected part comes first, so that its reason can be read however long the list is.
fn unplaced_parts(app: App) {
  shown = app.shown()
  count = shown.unplaced_count()
  if count == 0 { return }
  in_order = shown.shortfalls.sorted_by(shortfall => shortfall.part != app.selected.part)
  ui.panel(
    "Not placed: {count.with_noun("panel", "panels")}",
    height: :at_most(10),
    border_style: alarming,
    () => {
      for shortfall in in_order.first_items(10) {
        name = app.plan().job.parts[shortfall.part].name
        ui.styled_text([
          Run {
            text: "{part_letter(shortfall.part)} {name} ×{shortfall.panels.size}: ",
            style: alarming,
          },
          Run { text: shortfall.reason.message() },
        ])
      }
    },
  )
}

// Draws all of the sheets, or only the one at `focus` if the view is zoomed.
fn draw_sheets(
  edit frame: Frame,
  app: App,
  sheets: [Rect],
  focus: Size,
  picture_of: fn(Size) -> Picture,
) {
  if sheets.is_empty() { return frame.put(1, 1, "Nothing is on a sheet yet.", muted) }
  if not app.is_zoomed { return gallery.draw(edit frame, sheets, focus, picture_of) }
  draw_one_sheet(edit frame, picture_of(focus), "sheet {focus + 1} of {sheets.size}, z for all")
}

fn draw_one_sheet(edit frame: Frame, picture: Picture, caption: Str) {
  gallery.draw(edit frame, [picture.bounds], 0, _ => picture)
  frame.put(11, frame.rows - 1, caption, muted)
}

fn sheet_bounds(plan: Plan) -> List<Rect> { plan.sawings.map(sawing => sawing.sheet) }
