// The edge trim, as it's set in the options and shown on the screen.
import io
import system { FakeDisk }
import ./any_plan { AnyPlan }
import ./cut_list
import ./geometry { Rect }
import ./helpers {
  inches, job_of, part, part_sized, placed, sheet_of, stock, thin_blade, trimmed, wood_of,
}
import ./home { Home }
import ./job { Job }
import ./layout { Placement, Sheet }
import ./length { Unit, inch, millimeter }
import ./plan { Plan }
import ./storage { Work }
import ./tester {
  Tester, clear, down, left, listed_reasons, right, start, start_empty, start_with_sheets,
  unplaced_list, up,
}

with Fs, Disk, FileInfo, FileControl = FakeDisk.new(), Home = home.Place.new("job")

type Quarters = Int where 0 <= it <= 16

// The keys that type this into the options' last field.
fn set_trim(text: Str) -> Text { "o\t\t\t\t{clear}{text}\r" }

// Where each placed panel is, such as "1/4, 27 3/4".
fn Tester.spots(self) -> List<Text> {
  unit = @app.plan().job.settings.unit
  @app.plan().sheets.flat_map(sheet => {
    sheet.placements.map(placement => "{unit.show(placement.x)}, {unit.show(placement.y)}")
  })
}

// A job with no trim, and a 30 × 20 side at each of these places on its first sheet.
fn start_with_sides(take placements: List<Placement>) -> Tester {
  job = job_of([part(30, 20, placements.size)], [stock(96, 48, 2)], thin_blade)
  Tester.new(Work { plan: Plan.of(job, [sheet_of(placements)]) })
}

// The panels that have to be on this sheet under the job's new trim, done slowly: tries leaving
// them, and sliding them to put each one against each edge.
fn expected_under_trim(job: Job, sheet: Sheet) -> List<Placement> {
  (wood, rects) = (wood_of(job, sheet.id.stock), sheet.rects(job))
  var slides = List<(Int, Int)>()
  for x in rects.flat_map(rect => [0, wood.left - rect.left, wood.right - rect.right]) {
    for y in rects.flat_map(rect => [0, wood.top - rect.top, wood.bottom - rect.bottom]) {
      if rects.all(
        rect => wood.contains(Rect.at(rect.left + x, rect.top + y, rect.length(), rect.width()))
      ) {
        slides.push((x, y))
      }
    }
  }

  if sheet.pins().is_empty() and slides.min_by(((x, y)) => x.abs() + y.abs()) is some((x, y)) {
    return sheet.placements.map(each => Placement { ..each, x: each.x + x, y: each.y + y })
  }

  sheet.placements.filter(placement => wood.contains(placement.rect(job)))
}

test "a carried panel stops at the trim, and is placed from the untrimmed edges" {
  home.open()
  var tester = start_with_sheets(1)
  _ = tester.press(set_trim("1/4") + "aSide\t30\t20\rm")
  for (keys, place) in [
    ("HK", "1/4 from the left, 1/4"),
    (left + up, "1/4 from the left, 1/4"),
    (right + down, "1 from the left, 1"),
    (left + up, "1/4 from the left, 1/4"),
    ("LJ", "65 3/4 from the left, 27 3/4"),
    (right + down, "65 3/4 from the left, 27 3/4"),
  ] {
    expect tester.press(keys).contains("Ply #1, {place} from the top")
  }

  _ = tester.press("\rs")
  expect tester.spots() == ["65 3/4, 27 3/4"]
  expect io.read_text("job/cut-list.txt").contains("\nWhole sheets lose 1/4 at each edge.\n")
  expect tester.press("4").contains("the 96 × 48 piece (whole sheet)")
  expect tester.app.plan().all_offcuts().map(offcut => (offcut.length(), offcut.width()))
    == [(inches("65 3/8"), inches("47 1/2")), (inches("30"), inches("27 3/8"))]
}

test "a part that the trim keeps off says so, and nothing is bought for it" {
  var tester = start(job_of([], [stock(96, 48, 2)], thin_blade, trim: inch / 4))
  _ = tester.press("aTop\t95 1/2\t47 1/2\r")
  for (size, reason) in [
    ("95 9/16\t20", "would fit only without the edge trim"),
    ("20\t47 3/4", "would fit only without the edge trim"),
    ("20\t60", "would fit only against its grain"),
    ("97\t20", "larger than any stock"),
  ] {
    expect listed_reasons(unplaced_list(tester.press("aSide\t{size}\r")))[0].starts_with(reason)
  }

  expect tester.spots() == ["1/4, 1/4"] and tester.app.purchases().is_empty()
}

test "a metric job's trim is typed and printed in millimeters" {
  var tester = start_empty(:millimeters)
  _ = tester.press(set_trim("10") + "2aPly\t2440\t1220\r1aTop\t2420\t1200\r")
  expect tester.app.plan().job.settings.trim == 10 * millimeter and tester.spots() == ["10, 10"]
  expect cut_list.write(tester.app.plan()).contains("\nWhole sheets lose 10 at each edge.\n")
}

test "quarters of a sheet need a sheet each once it's trimmed" {
  var tester = start(job_of([part_sized("47 15/16", "23 15/16", 4)], [stock(96, 48)], thin_blade))
  expect tester.spots().size == 4
  for keys in [set_trim("1/4"), "r"] {
    _ = tester.press(keys)
    expect tester.spots().size == 1
    expect cut_list.write(tester.app.plan()).contains("\nBuy 3 sheets, 96 × 48\n")
  }

  _ = tester.press("2e\t\t\t{clear}4\r")
  expect tester.spots().size == 4
}

test "a trim can't be negative, but may leave nothing of a sheet" {
  var tester = start_with_sheets(1)
  expect tester.press("aSide\t30\t20\r" + set_trim("-1")).contains("Edge trim: write a length like")
  expect tester.app.plan().job.settings.trim == 0
  expect unplaced_list(tester.press(clear + "24\r"))
    == "A Side ×1: would fit only without the edge trim"
  _ = tester.press("2aScrap\t40\t26\t\t{right}\r")
  expect tester.app.plan().sheets.map(sheet => sheet.id.stock) == [1] and tester.spots() == ["0, 0"]
}

test "raising the trim slides panels in together, lowering it doesn't, and each is one step to undo" {
  var tester = start_with_sides([placed(0, 1, 10, 0), placed(0, 2, 66, 5)])
  first = tester.app.work()
  expect tester.press(set_trim("1/4")).contains("Panels slid in together to clear the trim.")
  for (keys, trim) in [("", inch / 4), (set_trim("0")[..], 0), ("u", inch / 4)] {
    _ = tester.press(keys)
    expect tester.spots() == ["9 3/4, 1/4", "65 3/4, 5 1/4"]
    expect tester.app.plan().job.settings.trim == trim
  }

  _ = tester.press("u")
  expect tester.app.work() == first
}

test "if panels are spread too wide to slide, only those in the trim move" {
  var tester = start_with_sides([placed(0, 1, 0, 0), placed(0, 2, 66, 0), placed(0, 3, 33, 25)])
  expect tester.press(set_trim("1/4")).contains("Panels went wherever there was room.")
  expect tester.app.plan().sheets.size == 1 and tester.spots().size == 3
  expect tester.spots()[2] == "33, 25"
}

test "a pin doesn't slide, and a trim that would reach it is refused" {
  (pin, loose) = (placed(0, 1, 1, 25, is_pinned: true), placed(0, 2, 40, 25))
  var tester = start_with_sides([pin, loose, placed(0, 3, 10, 0)])
  first = tester.app.work()
  expect tester.press(set_trim("1 1/16"))
    .contains("Pinned A1 couldn't stay where it is. Unpin it first.")
  expect tester.app.work() == first
  _ = tester.press(clear + "1\r")
  expect tester.app.plan().sheets[0].placements is [first_now, second_now, _]
    and (first_now, second_now) == (pin, loose)
}

test "no other edit slides panels clear of the trim" {
  var tester = start_with_sides([placed(0, 1, 10, 1), placed(0, 2, 65, 5)])
  _ = tester.press(set_trim("1") + "2e\t{clear}95\r")
  expect tester.spots()[0] == "10, 1"
}

test "any change of trim moves just the panels that it has to, by the least, and never a pin" (
  drawn: AnyPlan,
  quarters: Quarters,
) {
  set_time_limit(120s)
  before = drawn.plan()
  job = trimmed(before.job, quarters * inch / 4)
  var tester = Tester.new(Work { plan: before })
  screen = tester.press(set_trim("{Unit.inches.show(job.settings.trim)}in"))
  after = tester.app.plan()
  expect after.pinned_sheets() == before.pinned_sheets()
  reaches_a_pin = before.sheets.any(sheet => {
    sheet.pins().any(pin => not wood_of(job, sheet.id.stock).contains(pin.rect(job)))
  })

  if reaches_a_pin {
    expect after == before and screen.contains("couldn't stay where it is")
    return
  }

  expect after.job == job
  is_raised = job.settings.trim > before.job.settings.trim
  for sheet in before.sheets {
    now = after.sheets.filter(other => other.id == sheet.id).flat_map(other => other.placements)
    expected = if is_raised { expected_under_trim(job, sheet) } else { sheet.placements }
    expect expected.all(placement => now.has(placement))
  }
}
