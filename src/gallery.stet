// Fits several sheets on the screen at one scale, and in pages if they'd be too small to read.
import extra/tui { Frame, Style }
import ./drawing { Picture, Scale, size_in_cells }
import ./geometry { Rect }

// The longest sheet gets at least this many columns, if the screen has them.
const legible_columns = 32

// Even a small sheet's title gets this many columns, and more for a material, up to what an
// 80-column screen has.
const least_title_room = 22
const most_title_room = 37

data Tile { page: Size, column: Size, row: Size }

// Draws the page that has the sheet at `focus`. `picture_of` is called only for the sheets on it.
// `material_columns` is what the longest material would add to a title.
pub fn draw(
  edit frame: Frame,
  sheets: [Rect],
  focus: Size,
  material_columns: Size = 0,
  picture_of: fn(Size) -> Picture,
) {
  require focus < sheets.size

  // The last row is for saying which sheets these are.
  room = (frame.columns, frame.rows - 1)
  if room.0 < 4 or room.1 < 2 { return }

  title_room =
    min(least_title_room + material_columns, frame.columns).clamp(least_title_room, most_title_room)
  scale = choose_scale(sheets, room, title_room)
  tiles = flow(sheets, scale, room, title_room)
  var shown = List<Size>()
  for index, tile in tiles {
    if tile.page != tiles[focus].page { continue }
    frame.put_frame(tile.column, tile.row, picture_of(index).draw(scale, title_room))
    shown.push(index + 1)
  }

  frame.put(1, frame.rows - 1, caption(shown, sheets.size), Style { dim: true })
}

fn caption(shown: [Size], total: Size) -> Text {
  if shown.size == total { return "grain ↔" }
  which = if shown.size == 1 {
    "sheet {shown[0]}"
  } else {
    "sheets {shown[0]}–{shown[shown.size - 1]}"
  }

  "grain ↔   {which} of {total}, [] more"
}

// The largest drawings that take no more pages than barely legible ones would.
fn choose_scale(sheets: [Rect], room: (Int, Int), title_room: Size) -> Scale {
  longest = sheets.map(sheet => sheet.length()).max() else panic("there's a sheet")
  widest = sheets.map(sheet => sheet.width()).max() else panic("there's a sheet")
  var scale = max(longest.ceil_div(room.0 - 1), widest.ceil_div(2 * (room.1 - 1)))
  smallest = max(scale, longest / legible_columns)
  fewest_pages = page_count(sheets, smallest, room, title_room)
  while page_count(sheets, scale, room, title_room) > fewest_pages {
    scale = min(scale + scale / 50 + 1, smallest)
  }

  scale
}

fn page_count(sheets: [Rect], scale: Scale, room: (Int, Int), title_room: Size) -> Int {
  flow(sheets, scale, room, title_room)[sheets.size - 1].page + 1
}

// Sets the sheets out like words in a paragraph.
fn flow(sheets: [Rect], scale: Scale, room: (Int, Int), title_room: Size) -> List<Tile> {
  var tiles = List<Tile>(), next = Tile { page: 0, column: 0, row: 0 }, line_height = 0
  for sheet in sheets {
    (sheet_columns, rows) = size_in_cells(sheet, scale)
    columns = max(sheet_columns, title_room)
    if next.column > 0 and next.column + columns > room.0 {
      (next.column, next.row, line_height) = (0, next.row + line_height, 0)
    }

    if next.row > 0 and next.row + rows > room.1 {
      (next, line_height) = (Tile { page: next.page + 1, column: 0, row: 0 }, 0)
    }

    tiles.push(next)
    next.column += columns + 1
    line_height = max(line_height, rows)
  }

  tiles
}
