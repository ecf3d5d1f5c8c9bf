// Scaled drawings of sheets, in terminal cells.
//
// A block has its bottom and right edges inside its own cells. So even a strip that's one row high
// has room for its label, and the drawing still reads with no color.
import printf { replace_control_chars }
import extra/tui { Frame, Style, display_width, truncate }
import ./geometry { Rect }
import ./job { Job }
import ./layout { Placement, SheetId }
import ./plan { Plan }
import ./saw { Cut }

pub const pin_mark = "◆"

// Nanometers to a column. A cell is about twice as tall as it's wide.
pub type Scale = Int where it >= 1

pub type Look = plain | selected | carried | refused | faded | freed

// `label` is a choice of first lines, the longest first. The `details` go below it if they fit.
pub data Block {
  rect: Rect,
  label: List<Text>,
  details: List<Text>,
  style: Style,
  fill: Text = " ",
}

// Which sheet a picture shows.
pub data Title { name: Text, number: Int, size: Text, material: Text = "" }

// A stock's name gives way to what follows it, but only down to this.
pub const least_name_columns = 10

// The name is cut short first, then the size is left out, and then the material is cut short. The
// number always stays.
pub fn Title.fit(self, columns: Size = Size.largest()) -> Text {
  var rest = " #{@number}"
  room = max(columns - min(display_width(@name), least_name_columns) - display_width(rest), 0)
  material = if @material.is_empty() { "" } else { ", {@material}" }
  with_size = ", {@size}{material}"
  rest.add(if display_width(with_size) <= room { with_size } else { truncate(material, room) })
  truncate(@name, max(columns - display_width(rest), 0)) + rest
}

// Later blocks cover earlier ones.
pub data Picture {
  title: Title,
  bounds: Rect,
  kerf: Int,
  blocks: List<Block> = [],
  blade: Cut? = none,
}

const part_colors: [u8] = [180, 151, 152, 182, 223, 146, 187, 217, 116, 186]
const muted = Style { dim: true }

pub fn part_style(part: Size) -> Style {
  Style { color: :black, background: :numbered(part_colors[part % part_colors.size]) }
}

pub fn bare_sheet(job: Job, id: SheetId) -> Picture {
  bounds = id.rect(job)
  size = job.settings.unit.show_size(bounds.length(), bounds.width())
  name = replace_control_chars(job.stock[id.stock].name)
  material = replace_control_chars(id.material(job))
  Picture {
    title: Title { name, number: id.number, size, material },
    bounds,
    kerf: job.settings.kerf,
  }
}

// The sheet at this position in the plan, with its offcuts.
pub fn planned_sheet(plan: Plan, index: Size, look_of: fn(Placement) -> Look) -> Picture {
  var picture = bare_sheet(plan.job, plan.sheets[index].id)
  for offcut in plan.offcuts(index) {
    size = plan.job.settings.unit.show_size(offcut.length(), offcut.width())
    picture.blocks.push(Block {
      rect: offcut,
      label: ["offcut"],
      details: [size],
      style: Style { color: :green },
      fill: "·",
    })
  }

  // The selected panel goes last, so that it shows however small it is.
  for placement in plan.sheets[index].placements.sorted_by(each => look_of(each) is :selected) {
    picture.add_panel(plan.job, placement, look_of(placement))
  }

  picture
}

pub fn Picture.add_panel(edit self, job: Job, placement: Placement, look: Look) {
  part = job.parts[placement.panel.part]
  bare = placement.panel.label()
  marked = if placement.is_pinned { "{pin_mark}{bare}" } else { bare }
  (tag, style) = match look {
    :plain => (marked, part_style(placement.panel.part))
    :selected => ("[{marked}]", Style { reverse: true, bold: true })
    :carried => ("[{marked}]", Style { color: :green, reverse: true, bold: true })
    :refused => ("[{marked}]✗", Style { color: :red, reverse: true, bold: true })
    :faded => (marked, muted)
    :freed => ("✓{bare}", Style { color: :cyan })
  }

  var details: List<Text> = [job.settings.unit.show_size(part.length, part.width)]
  if placement.is_turned { details.push("turned") }
  @blocks.push(Block {
    rect: placement.rect(job),
    label: ["{tag} {part.name}", tag, marked, bare],
    details,
    style,
  })
}

fn to_column(x: Int, scale: Scale) -> Int { (x + scale / 2) / scale }
fn to_row(y: Int, scale: Scale) -> Int { (y + scale) / (2 * scale) }

// The columns and rows that a sheet takes, with its left edge and its title.
pub fn size_in_cells(bounds: Rect, scale: Scale) -> (Int, Int) {
  (max(to_column(bounds.length(), scale), 1) + 1, max(to_row(bounds.width(), scale), 1) + 1)
}

// The cells that a piece covers, which are at least one. It takes in the kerf after it, so that
// neighbors meet.
fn Picture.cells(self, rect: Rect, scale: Scale) -> Rect {
  (columns, rows) = size_in_cells(@bounds, scale)
  right = 1 + max(to_column(min(rect.right + @kerf, @bounds.right), scale), 1)
  bottom = 1 + max(to_row(min(rect.bottom + @kerf, @bounds.bottom), scale), 1)
  Rect {
    left: min(1 + to_column(rect.left, scale), right - 1),
    top: min(1 + to_row(rect.top, scale), bottom - 1),
    right: min(right, columns),
    bottom: min(bottom, rows),
  }
}

// `title_room` is how many columns the title may take, which can be more than a small sheet has.
pub fn Picture.draw(self, scale: Scale, title_room: Size) -> Frame {
  (columns, rows) = size_in_cells(@bounds, scale)
  var frame = Frame.new((max(columns, title_room), rows))
  frame.put(1, 0, "▁".repeat(columns - 1), muted)
  frame.put(1, 0, @title.fit(max(frame.columns - 1, 0)), Style { bold: true, underline: true })

  for row in 1..rows { frame.put(0, row, "▕" + "░".repeat(columns - 1), muted) }
  for block in @blocks { draw_block(edit frame, block, @cells(block.rect, scale)) }
  if @blade is some(cut) { @draw_blade(edit frame, cut, scale) }
  frame
}

fn draw_block(edit frame: Frame, block: Block, cells: Rect) {
  room = cells.length() - 1
  last_row = cells.bottom - 1
  on_edge = Style { ..block.style, underline: true }
  for row in cells.top..last_row {
    frame.put(cells.left, row, block.fill.repeat(room) + "▕", block.style)
  }

  frame.put(cells.left, last_row, "▁".repeat(room), block.style)
  frame.put(cells.right - 1, last_row, "▕", on_edge)

  label = block.label.first_where(choice => display_width(choice) <= room)
    else return draw_upright_label(edit frame, block, cells)
  var lines = [label] + block.details.filter(line => display_width(line) <= room)
  lines.truncate(max(cells.width() - 1, 1))
  for index, line in lines {
    row = cells.top + (cells.width() - lines.size) / 2 + index
    column = cells.left + (room - display_width(line)) / 2
    frame.put(column, row, line, if row == last_row { on_edge } else { block.style })
  }
}

// For a strip that's too narrow for a label, such as a rail that runs across the sheet.
fn draw_upright_label(edit frame: Frame, block: Block, cells: Rect) {
  if cells.length() < 2 { return }  // Its one column is its edge.
  label = block.label.first_where(
    choice => choice.char_count() < cells.width() and not choice.has(' ')
  ) else return
  top = cells.top + (cells.width() - label.char_count()) / 2
  for index, char in label.char_list() { frame.put(cells.left, top + index, "{char}", block.style) }
}

fn Picture.draw_blade(self, edit frame: Frame, cut: Cut, scale: Scale) {
  board = @cells(cut.board, scale)
  style = Style { color: :white, background: :red, bold: true }
  match cut.axis {
    :x => {
      column = to_column(max(cut.at + @kerf, 0), scale).clamp(board.left, board.right - 1)
      for row in board.top..board.bottom { frame.put(column, row, "┃", style) }
    }
    :y => {
      row = to_row(max(cut.at + @kerf, 0), scale).clamp(board.top, board.bottom - 1)
      frame.put(board.left, row, "━".repeat(board.length()), style)
    }
  }
}
