// What the screen shows, and what each key does.
//
// All of this runs again after every key, so it changes the state only inside a handler.
part attempts_view
part cuts_view
part form_view
part help_view
part materials_view
part moving_view
part parts_view
part stock_view
part unplaced_view

import printf { replace_control_chars }
import extra/term_ui as ui
import extra/tui { Frame, Key, Run, Style }
import ./app { App, Attempt, Editing, Ending, Move, Notice, Tab }
import ./drawing { Picture }
import ./gallery
import ./geometry { Axis, Rect }
import ./inventory { Offcut, StockRow }
import ./job { Job, part_letter }
import ./layout
import ./plan { Plan }
import ./reasons { Shortfall }
import ./shopping { Purchase }
import ./steps { Step, all_steps }
import ./summary

const muted = Style { dim: true }
const bold = Style { bold: true }
const alarming = Style { color: :red, bold: true }
const key_style = Style { color: :cyan, bold: true }

table title_of(tab: Tab) -> Str {
  :parts     => "Parts"
  :stock     => "Stock"
  :attempts  => "Attempts"
  :cuts      => "Cuts"
  :materials => "Materials"
}

table hints_for(tab: Tab) -> Str {
  :parts     => "↑↓ part|←→ panel|m move|t turn|p pin|a add|e edit|d delete"
  :stock     => "↑↓ row|a add|e edit|d delete"
  :attempts  => "↑↓ look at an attempt|Enter use it|d delete"
  :cuts      => "↓→ next cut|↑← cut before|[] sheet"
  :materials => "↑↓ material|e rename"
}

pub fn show(edit app: App, after_repack: fn(edit App)) {
  // The keys come first, so that a table doesn't take the arrows from a panel that's being moved.
  handle_keys(edit app, after_repack)

  header(app)
  ui.with_size((columns, rows) => body(edit app, columns, rows))
  footer(app)
  match app.mode {
    :editing(editing) => form_dialog(edit app, editing)
    :helping => help_dialog(edit app)
    :quitting => quit_dialog(edit app)
    :browsing | :moving(_) => {}
  }
}

// The unplaced parts go under the table, or right across the screen if the selected part's reason
// needs that.
fn body(edit app: App, columns: Size, rows: Size) {
  table_columns = if app.tab is :materials {
    materials_table_width(columns)
  } else {
    (columns * 3 / 8).clamp(42, 60)
  }

  under_table = list_unplaced(app, table_columns, rows)
  ui.row(height: :fill, () => {
    ui.column(width: :fixed(table_columns), () => {
      match app.tab {
        :parts => parts_table(edit app)
        :stock => stock_table(edit app)
        :attempts => attempts_table(edit app)
        :cuts => cuts_table(edit app)
        :materials => materials_table(edit app)
      }

      if under_table.is_whole { unplaced_panel(app, under_table) }
    })

    ui.canvas((edit frame) => match app.tab {
      :parts => if app.mode is :moving(move) {
        draw_move(edit frame, app, move)
      } else {
        draw_parts(edit frame, app)
      }
      :stock => draw_stock(edit frame, app)
      :attempts => draw_attempt(edit frame, app)
      :cuts => draw_cut(edit frame, app)
      :materials => draw_material(edit frame, app)
    })
  })

  if not under_table.is_whole { unplaced_panel(app, list_unplaced(app, columns, rows)) }
}

// Every key that ends the program goes through here.
pub fn end(edit app: App, ending: Ending) {
  app.ending = ending
  ui.quit()
}

fn quit_dialog(edit app: App) {
  ui.dialog("quit", "Save before you quit?", () => {
    hints("y save and quit|n don't save|Esc go back")
    if ui.is_pressed(:char('y')) and app.save() { end(edit app, :quit) }
    if ui.is_pressed(:char('n')) { end(edit app, :discarded) }
    if ui.is_pressed(:escape) { app.cancel() }
  })
}

fn handle_keys(edit app: App, after_repack: fn(edit App)) {
  ui.intercept_keys(_ => {
    app.notice = none
    false
  })

  if app.mode is :moving(_) { return moving_keys(edit app) }
  common_keys(edit app, after_repack)
  match app.tab {
    :parts => parts_keys(edit app)
    :stock => stock_keys(edit app)
    :attempts => attempts_keys(edit app)
    :cuts => cuts_keys(edit app)
    :materials => materials_keys(edit app)
  }
}

// Below this many columns, the tabs close up to leave room for the summary.
const roomy_header_columns = 100

fn header(app: App) {
  ui.with_size(height: :fixed(1), (columns, _) => ui.row(() => {
    (padding, gap) = if columns < roomy_header_columns { ("", " ") } else { (" ", "") }
    var tabs = List<Run>()
    for index, tab in Tab.all {
      style = if tab == app.tab { Style { ..key_style, reverse: true } } else { Style {} }
      tabs.push(Run { text: "{padding}{index + 1} {title_of(tab)}{padding}", style })
      tabs.push(Run { text: gap })
    }

    for run in tabs { ui.label(run.text, style: run.style) }
    whole = summary.one_line(app.plan())
    fits = tui.row_width(tabs) + tui.display_width(whole) <= columns
    ui.label(
      if fits { whole } else { summary.short_line(app.plan()) },
      style: bold,
      align: :right,
      width: :fill,
    )
  }))
}

fn footer(app: App) {
  // A long message mustn't crowd out the unplaced parts.
  ui.column(height: if app.shown().shortfalls.is_empty() { :auto } else { :at_most(3) }, () => {
    status(app)
  })

  if app.mode is :moving(_) { return moving_hints(app) }
  hints(hints_for(app.tab))
  ui.row(() => {
    hints("r repack|u undo|z zoom|o options|s save|? help|q quit")
    if app.has_unsaved_changes() {
      ui.label("unsaved", style: Style { color: :yellow }, align: :right, width: :fill)
    }
  })
}

fn status(app: App) {
  if app.mode is :moving(move) { return describe_move(app, move) }
  if app.notice is some(notice) { return show_notice(notice) }
  ui.text(match app.tab {
    :parts => describe_selection(app)
    :stock => describe_stock(app)
    :attempts => describe_attempt(app)
    :cuts => describe_cut(app)
    :materials => describe_material(app)
  })
}

fn show_notice(notice: Notice) {
  ui.text(notice.text, style: if notice.is_warning { alarming } else { Style { color: :green } })
}

// A row of keys and what they do, written as "a add|d delete".
fn hints(text: Str) {
  var runs = List<Run>()
  for hint in text.split('|') {
    (key, action) = hint.cut(' ')
    runs.push(Run { text: key, style: key_style })
    runs.push(Run { text: " {action else ""}  " })
  }

  tui.trim_row_end(edit runs)
  ui.styled_text(runs, wraps: false)
}

fn common_keys(edit app: App, after_repack: fn(edit App)) {
  for index, tab in Tab.all {
    if ui.is_pressed(:char(Char(u8(49 + index)))) { app.switch_to(tab) }
  }

  if ui.is_pressed(:char('?')) { app.show_help() }
  if ui.is_pressed(:char('o')) { app.edit_settings() }
  if ui.is_pressed(:char('r')) {
    app.repack()
    after_repack(edit app)
  }

  if ui.is_pressed(:char('u')) { app.undo() }
  if ui.is_pressed(:char('U')) { app.redo() }
  if ui.is_pressed(:char('z')) { app.is_zoomed = not app.is_zoomed }
  if ui.is_pressed(:char('s')) { _ = app.save() }
  if ui.is_pressed(:char('q')) {
    if app.needs_saving() { app.ask_before_quitting() } else { end(edit app, :quit) }
  }
}

// Draws all of the sheets, or only the one at `focus` if the view is zoomed.
fn draw_sheets(
  edit frame: Frame,
  app: App,
  sheets: [Rect],
  focus: Size,
  picture_of: fn(Size) -> Picture,
) {
  if sheets.is_empty() { return frame.put(1, 1, "Nothing is on a sheet yet.", muted) }
  if not app.is_zoomed {
    return gallery.draw(edit frame, sheets, focus, room_for_material(app), picture_of)
  }

  draw_one_sheet(
    edit frame,
    app,
    picture_of(focus),
    "sheet {focus + 1} of {sheets.size}, z for all",
  )
}

fn draw_one_sheet(edit frame: Frame, app: App, picture: Picture, caption: Str) {
  gallery.draw(edit frame, [picture.bounds], 0, room_for_material(app), _ => picture)
  frame.put(11, frame.rows - 1, caption, muted)
}

fn room_for_material(app: App) -> Size {
  longest = app.plan().job.stock.map(stock => tui.display_width(stock.material)).max() else 0
  if longest == 0 { 0 } else { ", ".size + longest }
}

// Goes under the parts or the stock, where a message at the foot can't hide it.
fn selected_material_label(app: App, material: Str) {
  if app.plan().job.names_a_material() {
    ui.label("Material: {material_title(material)}", style: bold)
  }
}

fn material_title(material: Str) -> Text {
  if material.is_empty() { "(blank)" } else { replace_control_chars(material) }
}

fn sheet_bounds(plan: Plan) -> List<Rect> { plan.sawings.map(sawing => sawing.sheet) }
