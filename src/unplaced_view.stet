// The list of parts that aren't placed. Its rows are wrapped here, since a panel that's given too
// many would cut each reason short.
part of view

const border_size = 2

// A table's border, its heading and three rows.
const least_table_rows = 6

// `is_whole` is false if the selected part's reason had to be shortened.
data UnplacedList { rows: List<List<Run>>, is_whole: Bool }

// Lists as many parts as fit under a table, where the two share this many columns and rows. The
// selected part comes first, and is always there. The list takes up to half of the rows, or more if
// its first part needs them.
fn list_unplaced(app: App, columns: Size, rows: Size) -> UnplacedList {
  shown = app.shown()
  (job, shortfalls) = (shown.plan.job, shown.shortfalls)
  width = max(columns - border_size, 1)
  usual_rows = rows / 2 - border_size
  material_rows = if job.names_a_material() { 1 } else { 0 }
  most_rows = max(rows - least_table_rows - material_rows - border_size, usual_rows)
  selected = shortfalls.first_where(shortfall => shortfall.part == app.selected.part)

  var list = UnplacedList { rows: [], is_whole: true }, left_out = shortfalls.size
  if selected is some(shortfall) {
    left_out -= 1
    room = most_rows - left_out_rows(left_out, width).size
    whole = whole_entry(job, shortfall, width, room)
    list = UnplacedList {
      is_whole: whole is not none,
      rows: whole else shortened_entry(job, shortfall, width, room),
    }
  }

  for shortfall in shortfalls {
    if shortfall.part == app.selected.part { continue }
    limit = if list.rows.is_empty() { most_rows } else { usual_rows }
    room = limit - list.rows.size - left_out_rows(left_out - 1, width).size
    if room < 1 { break }
    list.rows.append(whole_entry(job, shortfall, width, room) else continue)
    left_out -= 1
  }

  list.rows.append(left_out_rows(left_out, width))
  list
}

fn left_out_rows(count: Size, width: Size) -> List<List<Run>> {
  if count == 0 { return [] }
  parts = count.with_noun("more part", "more parts")
  text = "{parts}: select {if count == 1 { "it" } else { "one" }} for its reason"
  tui.wrap([Run { text, style: bold }], width)
}

// Returns none if it would take more than `room` rows.
fn whole_entry(job: Job, shortfall: Shortfall, width: Size, room: Int) -> List<List<Run>>? {
  if shortfall.reason.pins().size > pins_at_most(width, room) { return none }
  rows = entry(job, shortfall, shortfall.reason.message(), width)
  if rows.size <= room { rows } else { none }
}

// Names as many pins as fit in `room` rows, and at least one. With no pins, it's the material at
// the reason's end that's cut short.
fn shortened_entry(job: Job, shortfall: Shortfall, width: Size, room: Int) -> List<List<Run>> {
  reason = shortfall.reason
  if reason.pins().is_empty() {
    return fullest_entry(width * max(room, 0), room, columns => {
      entry(job, shortfall, tui.truncate(reason.message(), max(columns, width)), width)
    })
  }

  fullest_entry(pins_at_most(width, room), room, count => {
    entry(job, shortfall, reason.message(max_pins: count), width)
  })
}

// The entry for the largest amount from 1 to `most` that fits in `room` rows, or else for 1.
fn fullest_entry(
  most: Size,
  room: Int,
  entry_with: fn(Size) -> List<List<Run>>,
) -> List<List<Run>> {
  amounts = List.filled_by(most, index => index + 1)
  entry_with(max(amounts.partition_point(amount => entry_with(amount).size <= room), 1))
}

// This saves wrapping thousands of pins for every frame, only to find that they don't fit.
fn pins_at_most(width: Size, rows: Int) -> Size { width * max(rows, 0) / "A1,".size }

// The part, and then its reason on the same row or on those below. A long name gives way.
fn entry(job: Job, shortfall: Shortfall, reason: Str, width: Size) -> List<List<Run>> {
  (before, after) = ("{part_letter(shortfall.part)} ", " ×{shortfall.panels.size}: ")
  name_width = max(width - tui.display_width(before + after), 1)
  name = short_name(job.parts[shortfall.part].name, name_width)
  heading = Run { text: before + name + after, style: alarming }
  one_row: List<Run> = [heading, Run { text: reason }]
  if tui.row_width(one_row) <= width { return [one_row] }

  var rows = tui.wrap([Run { text: reason }], width)
  rows.insert(0, [heading])
  rows
}

fn short_name(name: Str, columns: Size) -> Text {
  tui.truncate(replace_control_chars(name), columns)
}

fn unplaced_panel(app: App, take list: UnplacedList) {
  count = app.shown().unplaced_count()
  if count == 0 { return }
  ui.panel("Not placed: {count.with_noun("panel", "panels")}", border_style: alarming, () => {
    for edit row in list.rows {
      tui.trim_row_end(edit row)
      ui.styled_text(row, wraps: false)
    }
  })
}
