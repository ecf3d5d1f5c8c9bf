// These tests type into the view with no terminal, and read its screen.
import io
import system { FakeDisk }
import ./any_plan { AnyPlan }
import ./cut_list
import ./fill
import ./helpers {
  AnyPart, AnyStock, any_job, inches, job_with_thin_blade, job_with_trim, part, part_sized, placed,
  sheet_of, stock, trimmed, wood_of,
}
import ./home { Home }
import ./job { Part, Stock, default_settings }
import ./length { Unit, inch, millimeter }
import ./reasons
import ./sample
import ./storage { Work }
import ./tester {
  Tester, clear, down, escape, left, listed_reasons, right, start, start_with_sheets, three_doors,
  unplaced_list, up,
}

with Fs, Disk, FileInfo, FileControl = FakeDisk.new(), Home = home.Place.new("job")

test "a save that fails says so, and doesn't quit" {
  home.open()
  var tester = start(three_doors())
  Fs.free_bytes = 0
  screen = tester.press("pqy")
  expect screen.contains("Not saved")
    and screen.contains("unsaved")
    and not tester.session.has_quit()
}

test "after a save that fails halfway, undoing the change still leaves something to save" {
  home.open()

  // A long name widens every row of the printed parts, so the cut list is the larger file.
  var job = sample.cabinets()
  job.parts[1].name = "Door".repeat(100)
  var tester = start(job)
  storage.save("job", tester.app.work())
  _ = tester.press("d")

  // There's room for the job, but not for its cut list.
  Fs.free_bytes = storage.encode(tester.app.work()).size
  Fs.max_file_size = Fs.free_bytes
  expect tester.press("s").contains("Not saved") and storage.load("job") == tester.app.work()
  expect tester.press("uq").contains("Save before you quit?")
}

type DiskChanges = Int where 0 <= it <= 16
type Chore = pin | undo | redo | save | failing_save(after: DiskChanges)

test "whatever fails in a save, work that counts as saved is in the folder, with its cut list" (
  chores: [Chore; 8],
) {
  home.open()
  var app = App.new(Work { plan: fill.complete(three_doors(), []) }, 0)
  expect app.save()
  for chore in chores {
    match chore {
      :pin => app.toggle_pin()
      :undo => app.undo()
      :redo => app.redo()
      :save => expect app.save() and not app.has_unsaved_changes()
      :failing_save(after) => {
        Fs.failing_changes = [after]
        _ = app.save()
        Fs.failing_changes = []
      }
    }

    if not app.has_unsaved_changes() {
      expect storage.load("job") == app.work()
      expect io.read_text("job/cut-list.txt") == cut_list.write(app.plan())
    }
  }
}

// The keys that type this into the options' last field.
fn set_trim(text: Str) -> Text { "o\t\t\t\t{clear}{text}\r" }

// Where each placed panel is, such as "1/4, 27 3/4".
fn Tester.spots(self) -> List<Text> {
  unit = @app.plan().job.settings.unit
  @app.plan().sheets.flat_map(sheet => {
    sheet.placements.map(placement => "{unit.show(placement.x)}, {unit.show(placement.y)}")
  })
}

test "a carried panel stops at the trim, and is placed from the untrimmed edges" {
  home.open()
  var tester = start_with_sheets(1)
  _ = tester.press(set_trim("1/4") + "aSide\t30\t20\rm")
  for (keys, place) in [
    ("HK", "1/4 from the left, 1/4"),
    (left + up, "1/4 from the left, 1/4"),
    (right + down, "1 from the left, 1"),
    (left + up, "1/4 from the left, 1/4"),
    ("LJ", "65 3/4 from the left, 27 3/4"),
    (right + down, "65 3/4 from the left, 27 3/4"),
  ] {
    expect tester.press(keys).contains("Ply #1, {place} from the top")
  }

  _ = tester.press("\rs")
  expect tester.spots() == ["65 3/4, 27 3/4"]
  expect io.read_text("job/cut-list.txt").contains("\nWhole sheets lose 1/4 at each edge.\n")
  expect tester.press("4").contains("the 96 × 48 piece (whole sheet)")
  expect tester.app.plan().all_offcuts().map(offcut => (offcut.length(), offcut.width()))
    == [(inches("65 3/8"), inches("47 1/2")), (inches("30"), inches("27 3/8"))]
}

test "a part that the trim keeps off says so, and nothing is bought for it" {
  var tester = start(job_with_trim([], 2))
  _ = tester.press("aTop\t95 1/2\t47 1/2\r")
  for (size, reason) in [
    ("95 9/16\t20", "would fit only without the edge trim"),
    ("20\t47 3/4", "would fit only without the edge trim"),
    ("20\t60", "would fit only against its grain"),
    ("97\t20", "larger than any stock"),
  ] {
    expect listed_reasons(unplaced_list(tester.press("aSide\t{size}\r")))[0].starts_with(reason)
  }

  expect tester.spots() == ["1/4, 1/4"] and tester.app.purchases().is_empty()
}

test "a metric job's trim is typed and printed in millimeters" {
  var tester = start(Job { settings: default_settings(:millimeters) })
  _ = tester.press(set_trim("10") + "2aPly\t2440\t1220\r1aTop\t2420\t1200\r")
  expect tester.app.plan().job.settings.trim == 10 * millimeter and tester.spots() == ["10, 10"]
  expect cut_list.write(tester.app.plan()).contains("\nWhole sheets lose 10 at each edge.\n")
}

test "quarters of a sheet need a sheet each once it's trimmed" {
  var tester = start(trimmed(job_with_trim([part_sized("47 15/16", "23 15/16", 4)]), 0))
  expect tester.spots().size == 4
  for keys in [set_trim("1/4"), "r"] {
    _ = tester.press(keys)
    expect tester.spots().size == 1
    expect cut_list.write(tester.app.plan()).contains("\nBuy 3 sheets, 96 × 48\n")
  }

  _ = tester.press("2e\t\t\t{clear}4\r")
  expect tester.spots().size == 4
}

test "a trim can't be negative, but may leave nothing of a sheet" {
  var tester = start_with_sheets(1)
  expect tester.press("aSide\t30\t20\r" + set_trim("-1")).contains("Edge trim: write a length like")
  expect tester.app.plan().job.settings.trim == 0
  expect unplaced_list(tester.press(clear + "24\r"))
    == "A Side ×1: would fit only without the edge trim"
  _ = tester.press("2aScrap\t40\t26\t\t{right}\r")
  expect tester.app.plan().sheets.map(sheet => sheet.id.stock) == [1] and tester.spots() == ["0, 0"]
}

// A job with no trim, and a 30 × 20 side at each of these places on its first sheet.
fn start_with_sides(take placements: List<layout.Placement>) -> Tester {
  job = job_with_thin_blade([part(30, 20, placements.size)], [stock(96, 48, 2)])
  Tester.new(Work { plan: Plan.of(job, [sheet_of(placements)]) })
}

test "raising the trim slides panels in together, lowering it doesn't, and each is one step to undo" {
  var tester = start_with_sides([placed(0, 1, 10, 0), placed(0, 2, 66, 5)])
  first = tester.app.work()
  expect tester.press(set_trim("1/4")).contains("Panels slid in together to clear the trim.")
  for (keys, trim) in [("", inch / 4), (set_trim("0")[..], 0), ("u", inch / 4)] {
    _ = tester.press(keys)
    expect tester.spots() == ["9 3/4, 1/4", "65 3/4, 5 1/4"]
    expect tester.app.plan().job.settings.trim == trim
  }

  _ = tester.press("u")
  expect tester.app.work() == first
}

test "if panels are spread too wide to slide, only those in the trim move" {
  var tester = start_with_sides([placed(0, 1, 0, 0), placed(0, 2, 66, 0), placed(0, 3, 33, 25)])
  expect tester.press(set_trim("1/4")).contains("Panels went wherever there was room.")
  expect tester.app.plan().sheets.size == 1 and tester.spots().size == 3
  expect tester.spots()[2] == "33, 25"
}

test "a pin doesn't slide, and a trim that would reach it is refused" {
  (pin, loose) = (placed(0, 1, 1, 25, is_pinned: true), placed(0, 2, 40, 25))
  var tester = start_with_sides([pin, loose, placed(0, 3, 10, 0)])
  first = tester.app.work()
  expect tester.press(set_trim("1 1/16"))
    .contains("Pinned A1 couldn't stay where it is. Unpin it first.")
  expect tester.app.work() == first
  _ = tester.press(clear + "1\r")
  expect tester.app.plan().sheets[0].placements is [first_now, second_now, _]
    and (first_now, second_now) == (pin, loose)
}

test "no other edit slides panels clear of the trim" {
  var tester = start_with_sides([placed(0, 1, 10, 1), placed(0, 2, 65, 5)])
  _ = tester.press(set_trim("1") + "2e\t{clear}95\r")
  expect tester.spots()[0] == "10, 1"
}

// The panels that have to be on this sheet under the job's new trim, done slowly: tries leaving
// them, and sliding them to put each one against each edge.
fn expected_under_trim(job: Job, sheet: layout.Sheet) -> List<layout.Placement> {
  (wood, rects) = (wood_of(job, sheet.id.stock), sheet.rects(job))
  var slides = List<(Int, Int)>()
  for x in rects.flat_map(rect => [0, wood.left - rect.left, wood.right - rect.right]) {
    for y in rects.flat_map(rect => [0, wood.top - rect.top, wood.bottom - rect.bottom]) {
      if rects.all(
        rect => wood.contains(Rect.at(rect.left + x, rect.top + y, rect.length(), rect.width()))
      ) {
        slides.push((x, y))
      }
    }
  }

  if sheet.pins().is_empty() and slides.min_by(((x, y)) => x.abs() + y.abs()) is some((x, y)) {
    return sheet.placements.map(each => layout.Placement { ..each, x: each.x + x, y: each.y + y })
  }

  sheet.placements.filter(placement => wood.contains(placement.rect(job)))
}

type Quarters = Int where 0 <= it <= 16

test "any change of trim moves just the panels that it has to, by the least, and never a pin" (
  drawn: AnyPlan,
  quarters: Quarters,
) {
  set_time_limit(120s)
  before = drawn.plan()
  job = trimmed(before.job, quarters * inch / 4)
  var tester = Tester.new(Work { plan: before })
  screen = tester.press(set_trim("{Unit.inches.show(job.settings.trim)}in"))
  after = tester.app.plan()
  expect after.pinned_sheets() == before.pinned_sheets()
  reaches_a_pin = before.sheets.any(sheet => {
    sheet.pins().any(pin => not wood_of(job, sheet.id.stock).contains(pin.rect(job)))
  })

  if reaches_a_pin {
    expect after == before and screen.contains("couldn't stay where it is")
    return
  }

  expect after.job == job
  is_raised = job.settings.trim > before.job.settings.trim
  for sheet in before.sheets {
    now = after.sheets.filter(other => other.id == sheet.id).flat_map(other => other.placements)
    expected = if is_raised { expected_under_trim(job, sheet) } else { sheet.placements }
    expect expected.all(placement => now.has(placement))
  }
}

// Things that a user might do, in any order, whatever is on the screen.
table Action    | keys: Str {
  next_part     | "\x1b[B"
  next_panel    | "\x1b[C"
  previous      | "\x1b[A"
  pick_up       | "m"
  slide_right   | "mL\r"
  slide_down    | "mJ\x1b[B\r"
  nudge_and_pin | "m\x1b[C\x1b[Bp"
  to_next_sheet | "m]\r"
  turn          | "t"
  pin           | "p"
  repack        | "r"
  undo          | "u"
  redo          | "U"
  add           | "aNew\t25\t13 1/8\t2\r"
  resize        | "e\t\x1533\r"
  fewer         | "e\t\t\t\x151\r"
  to_oak        | "e\t\t\t\t\t\x15Oak\r"
  next_material | "e\t\t\t\t\t\x1b[B\r"
  wider_blade   | "o\t\x152\r"
  wider_trim    | "o\t\t\t\t\x153\r"
  no_trim       | "o\t\t\t\t\x150\r"
  delete        | "d"
  accept        | "\r"
  cancel        | "\x1b"
  next_sheet    | "]"
  zoom          | "z"
  parts         | "1"
  stock         | "2"
  attempts      | "3"
  cuts          | "4"
  materials     | "5"
}

type Columns = Int where 1 <= it <= 140
type Rows = Int where 1 <= it <= 50

test "whatever is typed, repacking keeps the pins, nothing goes missing and undo goes all the way back" (
  parts: List<AnyPart>,
  on_hand: List<AnyStock>,
  actions: List<Action>,
  size: (Columns, Rows),
) {
  set_time_limit(120s)
  var tester = start(any_job(parts, on_hand), size)
  first = tester.app.work()
  for action in actions.first_items(30) {
    before = copy tester.app.plan()
    was_browsing = tester.app.mode is :browsing
    _ = tester.press(action.keys)

    plan = tester.app.plan()
    if action is :repack and was_browsing { expect plan.pinned_sheets() == before.pinned_sheets() }
    explained = tester.app.shortfalls().sum(shortfall => shortfall.panels.size)
    expect layout.placed_panels(plan.sheets).size + explained
      == plan.job.parts.sum(row => row.quantity)
  }

  _ = tester.press(escape)
  _ = tester.press("u".repeat(100))
  expect tester.app.work() == first and not tester.app.has_unsaved_changes()
}

// An arrow is three bytes, and any other key that an Action sends is one.
fn single_keys(keys: Str) -> List<Text> {
  var singles = List<Text>(), at = 0
  while at < keys.size {
    size = if keys[at..].starts_with("\x1b[") { 3 } else { 1 }
    singles.push(keys[at..at + size])
    at += size
  }

  singles
}

// Undo as the user sees it: all that they've had, in order, and which of those they have now.
type Timeline { works: List<Work>, now: Size = 0, saved: Work }

// Presses the keys one at a time, and compares the program with the timeline after each.
fn Timeline.follow(edit self, edit tester: Tester, keys: Str) {
  for key in single_keys(keys) {
    command = if tester.app.mode is :browsing { key[..] } else { "" }
    _ = tester.press(key)
    work = tester.app.work()
    match command {
      "u" => if @now > 0 { @now -= 1 }
      "U" => if @now + 1 < @works.size { @now += 1 }
      "s" => @saved = @works[@now]
      else => if work != @works[@now] {
        @now += 1
        @works = @works[..@now] + [copy work]
      }
    }

    expect work == @works[@now]
    expect tester.app.shortfalls() == reasons.shortfalls(work.plan)
    expect tester.app.purchases() == shopping.purchases(work.plan, tester.app.shortfalls())
    expect tester.app.has_unsaved_changes() == (work != @saved)
  }
}

type Few = Int where 0 <= it <= 3

type Doing =
  | any_action(Action)
  | pin_and_repack
  | use_attempt(rows_up: Few)
  | delete_attempt(rows_up: Few)
  | undo(Few)
  | redo(Few)
  | save

test "undo and redo go back and forth through exactly what there was, attempts included" (
  drawn: AnyPlan,
  doings: [Doing; 10],
) {
  set_time_limit(120s)
  home.open()
  first = Work { plan: drawn.plan() }
  var tester = Tester.new(first, effort: 1000)
  var timeline = Timeline { works: [first], saved: first }

  // There are soon several attempts, since each has other pins.
  for doing in [Doing.pin_and_repack, :pin_and_repack] + doings[..] {
    match doing {
      :any_action(action) => timeline.follow(edit tester, action.keys)
      :pin_and_repack => timeline.follow(edit tester, "{escape}1{right}pr")
      :use_attempt(rows_up) => {
        timeline.follow(edit tester, "{escape}3{up.repeat(rows_up)}")
        (listed, chosen) = (tester.app.attempts(), tester.app.shown())
        timeline.follow(edit tester, "\r")
        expect tester.app.plan() == chosen.plan.value and tester.app.attempts() == listed
      }
      :delete_attempt(rows_up) => {
        timeline.follow(edit tester, "{escape}3{up.repeat(rows_up)}")
        (listed, chosen) = (tester.app.attempts(), tester.app.shown())
        in_use = copy tester.app.plan()
        timeline.follow(edit tester, "d")
        expect tester.app.plan() == in_use
        expect tester.app.attempts()
          == listed.filter(each => each != chosen or each.plan.value == in_use)
      }
      :undo(count) => timeline.follow(edit tester, escape + "u".repeat(count))
      :redo(count) => timeline.follow(edit tester, escape + "U".repeat(count))
      :save => {
        timeline.follow(edit tester, escape + "s")
        expect storage.load("job") == tester.app.work()
      }
    }
  }

  count = timeline.works.size
  timeline.follow(edit tester, escape + "u".repeat(count) + "U".repeat(count))
}
