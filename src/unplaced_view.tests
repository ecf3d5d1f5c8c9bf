import io
import system { FakeDisk }
import ./fill
import ./helpers { job_of, part, part_in, placed, sheet_of, stock }
import ./home { Home }
import ./job { Part, Stock }
import ./storage { Work }
import ./tester {
  Name, RoomyColumns, RoomyRows, Tester, down, listed_reasons, right, start, start_with_sheets,
  to_spot, unplaced_list, up,
}

with Fs, Disk, FileInfo, FileControl = FakeDisk.new(), Home = home.Place.new("job")

data Unplaced { name: Name, is_too_large: Bool }

type PinCount = Int where 1 <= it <= 500

// Part A is small panels that are all pinned, and none of the other parts has room beside them.
fn start_crowded(pin_count: PinCount, others: [Unplaced], size: (Int, Int)) -> Tester {
  parts = others.map(other => {
    Part { ..part(if other.is_too_large { 97 } else { 96 }, 48), name: other.name.text() }
  })

  pins = List.filled_by(pin_count, index => {
    placed(0, index + 1, index % 24 * 4, index / 24 * 2, is_pinned: true)
  })

  job = job_of([part(3, 1, pin_count)] + parts, [
    Stock { ..stock(96, 48), name: others[0].name.text() },
  ])
  Tester.new(Work { plan: fill.complete(job, [sheet_of(pins)]) }, size)
}

fn Tester.pin_door_in_the_middle(edit self) {
  _ = @press("aDoor\t30\t20\rm" + to_spot(30, 12) + "p")
  expect @selected_placement() == placed(0, 1, 30, 12, is_pinned: true)
}

// Adds parts B to J.
fn Tester.add_nine_sides(edit self) {
  for length in reverse 72..=80 { _ = @press("aWardrobe left side panel\t{length}\t24\r") }
}

// Such as "A1, A2, A3".
fn first_pins(count: Size) -> Text { List.filled_by(count, index => "A{index + 1}").join(", ") }

// How many parts the list shows, and how many more it says there are.
fn parts_accounted_for(list: Str) -> Int {
  listed = list.count(" ×")
  (before, some(after)) = list.cut_text(" more part") else return listed
  expect after.contains("select") and after.ends_with("its reason")
  listed + (before.words().last()?.to_int() else panic("it says how many"))
}

test "a part that isn't placed stays in view with its reason" {
  var tester = start(job_of([part(30, 20), part(99, 20, 2)], [stock(96, 48)]))
  screen = tester.press("r")
  expect screen.contains("Not placed: 2 panels")
    and screen.contains("B Part ×2: larger than any stock")
  expect screen.contains("0/2")
}

test "a pin isn't in the way of a part that a repack has room for" {
  var tester = start_with_sheets(1)
  screen = tester.press("aDoor\t30\t20\rpaShelf\t30\t20\raTop\t90\t24\r")
  expect unplaced_list(screen)
    == "C Top ×1: no room left around pinned A1: repack, unpin or add stock"
  _ = tester.press("r")
  expect tester.app.plan().unplaced().is_empty()
  expect tester.app.plan().find(layout.Panel { part: 0, number: 1 })?.1
    == placed(0, 1, 0, 0, is_pinned: true)
}

test "a pin that leaves no room by itself is in the way, before and after a repack" {
  var tester = start_with_sheets(1)
  tester.pin_door_in_the_middle()
  expect unplaced_list(tester.press("aTop\t80\t24\r"))
    == "B Top ×1: pinned A1 is in the way: unpin or add stock"
  expect unplaced_list(tester.press("r")) == "B Top ×1: pinned A1 is in the way: unpin or add stock"
}

test "the screen and the cut list advise a repack if another sheet could be cleared" {
  home.open()
  var tester = start_with_sheets(2)
  tester.pin_door_in_the_middle()
  _ = tester.press("aShelf\t30\t20\rm]" + to_spot(30, 12) + "\r")
  expect tester.app.plan().sheets[1].placements == [placed(1, 1, 30, 12)]
  expect unplaced_list(tester.press("aTop\t80\t24\rs"))
    == "C Top ×1: pinned A1 is in the way: repack, unpin or add stock"
  expect io.read_text("job/cut-list.txt")
    .contains("\nTop (C1): pinned A1 is in the way: repack, unpin or add stock\n")
  _ = tester.press("r")
  expect tester.app.plan().unplaced().is_empty()
}

test "a pin that only spoils the fit of the others is named, but isn't in the way" {
  var tester = start_with_sheets(1)
  screen = tester.press("aPanel\t47\t23\t4\rm" + to_spot(10, 0) + "pr")
  expect tester.selected_placement() == placed(0, 1, 10, 0, is_pinned: true)
  expect unplaced_list(screen)
    == "A Panel ×1: no room left around pinned A1: repack, unpin or add stock"
}

test "each of nine unplaced parts shows its reason when it's selected, and all are counted" {
  var tester = start_with_sheets(1)
  tester.pin_door_in_the_middle()
  tester.add_nine_sides()
  for index in reverse 1..=9 {
    list = unplaced_list(tester.press(""))
    expect list.contains(
      "{part_letter(index)} Wardrobe left side panel ×1: pinned A1 is in the way: unpin or add stock"
    )
    expect parts_accounted_for(list) == 9
    _ = tester.press(up)
  }
}

test "a tall screen lists all nine unplaced parts with their reasons" {
  var tester = start_with_sheets(1, (200, 60))
  tester.pin_door_in_the_middle()
  tester.add_nine_sides()
  list = unplaced_list(tester.press(""))
  expect list.count("Wardrobe left side panel ×1: pinned A1 is in the way: unpin or add stock") == 9
  expect not list.contains("more")
}

test "a reason with forty pins is read whole" {
  var tester = start_with_sheets(1)
  _ = tester.press("aTile\t11\t9\t40\r" + ("p" + right).repeat(40))
  tester.add_nine_sides()
  for index in reverse 1..=9 {
    // The tiles are in columns of five. The top two rows can stay, and so can a column or two.
    first = if index >= 8 { 10 } else { 5 }
    pins = List.filled_by(40, i => i).filter(i => i >= first and i % 5 >= 2).map(i => "A{i + 1}")
    reason = "pinned {pins.join(", ")} are in the way: unpin or add stock"
    expect unplaced_list(tester.press(""))
      .starts_with("{part_letter(index)} Wardrobe left side panel ×1: {reason}")
    _ = tester.press(up)
  }

  expect unplaced_list(tester.press("aBack\t96\t48\r"))
    .starts_with("K Back ×1: pinned {first_pins(40)} are in the way: unpin or add stock")
}

test "a reason goes right across the screen before it's shortened, however long the name is" {
  var tester = start_crowded(
    130,
    List.filled(9, Unplaced { name: each(Name.all), is_too_large: false }),
    (80, 24),
  )
  expect unplaced_list(tester.press(down)).ends_with(
    " ×1: pinned {first_pins(130)} are in the way: unpin or add stock 8 more parts: select one for its reason"
  )
}

test "a reason that's too long for the screen counts its other pins, and the cut list has them all" {
  home.open()
  var tester = start_crowded(500, [Unplaced { name: :short, is_too_large: false }], (80, 24))
  expect unplaced_list(tester.press("")) == "1 more part: select it for its reason"
  expect unplaced_list(tester.press(down + "s"))
    == "B Top ×1: pinned {first_pins(148)} and 352 more pins are in the way: unpin or add stock"
  expect io.read_text("job/cut-list.txt").contains("pinned {first_pins(500)} are in the way: unpin")
}

test "a reason's material is cut short only if it's too long for the screen" {
  (fitting, endless) = ("walnut ".repeat(70) + "ply", Name.endless.text() + "ply")
  var tester = start(job_of([part_in(fitting, 9, 9), part_in(endless, 9, 9)], [stock(96, 48)]))
  rest = " 1 more part: select it for its reason"
  expect unplaced_list(tester.press("")) == "A Part ×1: no stock of {fitting}{rest}"
  list = unplaced_list(tester.press(down))
  expect list.starts_with("B Part ×1: no stock of Long Long") and list.ends_with("…{rest}")
}

test "whatever is unplaced, the selected part's reason can be read, and the rest are counted" (
  pin_count: PinCount,
  first: Unplaced,
  rest: List<Unplaced>,
  selected: u8,
  tab: Tab,
  size: (RoomyColumns, RoomyRows),
) {
  set_time_limit(120s)
  others = [first] + rest.first_items(40)
  var tester = start_crowded(pin_count, others, size)
  row = selected % (others.size + 1)
  parts_screen = tester.press(down.repeat(row))
  screen = tester.press("{Int(tab) + 1}")
  list = unplaced_list(screen)
  expect parts_accounted_for(list) == others.size

  // The parts table still shows the selected row, and others to go to.
  table_rows = parts_screen.cut_text("╰").0.lines().filter(line => line.contains(" × "))
  expect table_rows.count(line => line.contains("↔")) >= min(others.size + 1, 3)
  expect table_rows.any(line => line.starts_with("│{part_letter(row)} "))

  opening = "pinned "
  advice = " {if pin_count == 1 { "is" } else { "are" }} in the way: unpin or add stock"
  whole = opening + first_pins(pin_count) + advice
  for index, said in listed_reasons(list) {
    if said.starts_with(whole) or said.starts_with("larger than any stock") { continue }

    // Only the selected part's reason is shortened, and only if it would cover much of the screen.
    expect index == 0 and row > 0 and whole.size > size.0 * size.1 / 3
    named = said.cut_text(" and ").0.count(", ") + 1
    more = (pin_count - named).with_noun("more pin", "more pins")
    expect said.starts_with("{opening}{first_pins(named)} and {more}{advice}")
  }

  if row > 0 {
    expect list.starts_with("{part_letter(row)} ")
    expect listed_reasons(list)[0].starts_with(opening) != others[row - 1].is_too_large
  }
}
