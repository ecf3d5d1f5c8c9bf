import ./any_plan { AnyJob, AnyPlan, MixedPlan, alone }
import ./helpers {
  job_of, part, part_sized, placed, sheet_of, short_five_ways, stock, thin_blade, trimmed, wood_of,
}
import ./job { Grain, Stock }
import ./layout { SheetId }
import ./length { inch }
import ./repack { repack }

// The reason for each part that's short, once everything that fits has been added to this sheet.
fn messages(parts: [Part], take placements: List<Placement> = []) -> List<Text> {
  plan = fill.complete(job_of(copy parts, [stock(96, 48)]), [sheet_of(placements)])
  shortfalls(plan).map(shortfall => shortfall.reason.message())
}

test "a part that no stock could hold says why" {
  expect messages([part(97, 10), part(20, 60)])
    == ["larger than any stock", "would fit only against its grain"]
  expect shortfalls(Plan.empty(job_of([part(9, 9)], [])))[0].reason == :no_stock
}

test "the trim is blamed before the grain, and only if the part would fit as it is with none" {
  (length, width, message) = each(
    ("95 9/16", "20", "would fit only without the edge trim"),
    ("20", "47 3/4", "would fit only without the edge trim"),
    ("20", "60", "would fit only against its grain"),
    ("97", "20", "larger than any stock"),
    ("20", "95 3/4", "larger than any stock"),
  )
  job = job_of([part_sized(length, width)], [stock(96, 48)], thin_blade, trim: inch / 4)
  plan = fill.complete(job, [])
  expect shortfalls(plan).map(shortfall => shortfall.reason.message()) == [message]
}

test "a pin is in the way if the only room beside it takes in the trim" {
  job = job_of([part(10, 10, 2), part(82, 40)], [stock(96, 48)], trim: 2 * inch)
  pins = sheet_of([placed(0, 1, 2, 2, is_pinned: true), placed(0, 2, 2, 30, is_pinned: true)])
  expect message_of(fill.complete(job, [pins]))
    == "pinned A1, A2 are in the way: unpin or add stock"
}

test "stock can run out, or just not have been used yet" {
  expect messages([part(60, 40, 3)]) == ["no room left: repack or add stock"]
  expect shortfalls(Plan.empty(job_of([part(9, 9)], [stock(9, 9)])))[0].reason == :not_packed
}

test "only the pin that's in the way is named" {
  pins: List<Placement> = [
    placed(0, 1, 0, 0, is_pinned: true),
    placed(0, 2, 40, 20, is_pinned: true),
  ]
  expect messages([part(10, 10, 2), part(80, 40)], pins)
    == ["pinned A2 is in the way: unpin or add stock"]
}

test "every pin that has to go is named" {
  pins: List<Placement> = [
    placed(0, 1, 25, 20, is_pinned: true),
    placed(0, 2, 60, 20, is_pinned: true),
  ]
  expect messages([part(10, 10, 2), part(80, 40)], pins)
    == ["pinned A1, A2 are in the way: unpin or add stock"]
}

test "a pin that only spoils the fit of the others is named too" {
  expect messages([part(47, 23, 4)], [placed(0, 1, 10, 0, is_pinned: true)])
    == ["no room left around pinned A1: repack, unpin or add stock"]
}

// The reason for an 80 × 24 top, with a door pinned in the middle of the first sheet.
fn message_with_second_sheet(take second: Stock, take placement: Placement) -> Text {
  job = job_of([part(30, 20), part(30, 20), part(80, 24)], [stock(96, 48), second])
  plan = fill.complete(job, [
    sheet_of([placed(0, 1, 30, 12, is_pinned: true)]),
    Sheet { id: SheetId { stock: 1, number: 1 }, placements: [placement] },
  ])
  shortfalls(plan)[0].reason.message()
}

test "a repack isn't advised if the other sheet is too small, or has a pin in the way too" {
  expect message_with_second_sheet(stock(79, 48), placed(1, 1, 30, 12))
    == "pinned A1 is in the way: unpin or add stock"
  expect message_with_second_sheet(stock(96, 48), placed(1, 1, 30, 12, is_pinned: true))
    == "pinned A1, B1 are in the way: unpin or add stock"
}

test "a pin on a sheet that a repack could use isn't named with one that's in the way" {
  job = job_of([part(30, 20, 3), part(80, 24)], [stock(96, 48, 2)])
  plan = fill.complete(job, [
    sheet_of([placed(0, 1, 30, 12, is_pinned: true)]),
    sheet_of([placed(0, 2, 0, 0, is_pinned: true), placed(0, 3, 0, 21)], 2),
  ])
  expect shortfalls(plan)[0].reason.message()
    == "pinned A1 is in the way: repack, unpin or add stock"
}

test "a pin isn't blamed for a sheet that would be full anyway" {
  expect messages([part(47, 23, 5)], [placed(0, 1, 0, 0, is_pinned: true)])
    == ["no room left around pinned A1: repack, unpin or add stock"]
}

test "every unplaced panel has a reason" (drawn: AnyJob) {
  plan = fill.complete(drawn.job(), [])
  found = shortfalls(plan)
  expect found.flat_map(shortfall => shortfall.panels) == plan.unplaced()
  expect found.all(shortfall => shortfall.reason is not :not_packed)
}

test "a pin is in the way even if there's no other spot for it" {
  expect messages([part(60, 40, 2)], [placed(0, 1, 0, 0, is_pinned: true)])
    == ["pinned A1 is in the way: unpin or add stock"]
}

test "a shortened reason counts the pins that it leaves out, and keeps its advice" {
  reason = Reason.pins_in_the_way([1, 2, 3].map(number => Panel { part: 0, number }), true)
  expect reason.message(max_pins: 1)
    == "pinned A1 and 2 more pins are in the way: repack, unpin or add stock"
  expect reason.message(max_pins: 2)
    == "pinned A1, A2 and 1 more pin are in the way: repack, unpin or add stock"
  expect reason.message(max_pins: 3)
    == "pinned A1, A2, A3 are in the way: repack, unpin or add stock"
}

// Whether the part could be sawn from this sheet along with `kept`, done slowly: tries it against
// the sheet's trimmed edges and against each of those panels.
fn fits_beside(job: Job, wanted: Part, sheet: SheetId, kept: [Placement]) -> Bool {
  rects = kept.map(placement => placement.rect(job))
  (kerf, wood) = (job.settings.kerf, wood_of(job, sheet.stock))
  for is_turned in [false, true] {
    if not wanted.fits_lying(wood, is_turned) { continue }
    for x in rects.map(rect => rect.right + kerf) + [wood.left] {
      for y in rects.map(rect => rect.bottom + kerf) + [wood.top] {
        pieces = rects + [wanted.rect(x, y, is_turned)]
        if guillotine.find_sawing(wood, kerf, pieces) is not none { return true }
      }
    }
  }

  false
}

fn names(message: Str, pin: Placement) -> Bool {
  message.words().any(word => word.trim_suffix(",").trim_suffix(":") == pin.panel.label())
}

type Share = Int where 4 <= it <= 12
type Copies = Int where 1 <= it <= 4

// Its sides are in twelfths of the first stock's, so that it's often short of room.
data Latecomer { length: Share, width: Share, quantity: Copies, grain: Grain }

fn with_latecomer(drawn: AnyPlan, added: Latecomer) -> Plan {
  plan = drawn.plan()
  (first, tick) = (plan.job.stock[0], drawn.job.ruler.tick)
  var job = plan.job
  job.parts.push(Part {
    ..part(1, 1, added.quantity, added.grain),
    length: first.length / tick * added.length / 12 * tick,
    width: first.width / tick * added.width / 12 * tick,
  })

  fill.complete(job, plan.sheets)
}

test "a part whose reason gives no advice to repack can't be placed by repacking" (
  drawn: AnyPlan,
  added: Latecomer,
) {
  plan = with_latecomer(drawn, added)
  for shortfall in shortfalls(plan) {
    if shortfall.reason.message().contains("repack") { continue }
    repacked = repack(plan, 0, 2000)
    expect repacked.sheets.all(sheet => {
      sheet.placements.all(each => each.is_pinned or each.panel.part != shortfall.part)
    })
  }
}

test "on any stock and with any blade, the pins that have to go are named, and no others" (
  drawn: AnyPlan,
  added: Latecomer,
) {
  plan = with_latecomer(drawn, added)
  job = plan.job
  for shortfall in shortfalls(plan) {
    (wanted, message) = (job.parts[shortfall.part], shortfall.reason.message())
    is_large_enough = List.filled_by(job.stock.size, stock => {
      fits_beside(job, wanted, SheetId { stock, number: 1 }, [])
    })

    if not is_large_enough.has(true) {
      would_fit_turned = List
        .filled_by(job.stock.size, stock => {
          fits_beside(job, Part { ..wanted, grain: :either }, SheetId { stock, number: 1 }, [])
        })
        .has(true)
      would_fit_untrimmed = List
        .filled_by(job.stock.size, stock => {
          fits_beside(trimmed(job, 0), wanted, SheetId { stock, number: 1 }, [])
        })
        .has(true)
      expect message
        == if would_fit_untrimmed {
          "would fit only without the edge trim"
        } else if would_fit_turned {
          "would fit only against its grain"
        } else {
          "larger than any stock"
        }

      continue
    }

    var culprits = List<Panel>(), repack_may_help = false
    sheets = plan.sheets.filter(sheet => is_large_enough[sheet.id.stock])
    for sheet in sheets {
      expect not fits_beside(job, wanted, sheet.id, sheet.placements)
      pins = sheet.pins()
      if fits_beside(job, wanted, sheet.id, pins) {
        repack_may_help = true
      } else {
        named = pins.filter(pin => names(message, pin))
        others = pins.filter(pin => not names(message, pin))
        expect message.contains("in the way")
        expect fits_beside(job, wanted, sheet.id, others)
        expect named.all(pin => not fits_beside(job, wanted, sheet.id, others + [pin]))

        enough_alone =
          pins.filter(pin => fits_beside(job, wanted, sheet.id, pins.filter(other => other != pin)))
        if enough_alone.min_by(pin => (pin.rect(job).area(), pin.panel.part, pin.panel.number))
            is some(best) {
          expect named == [best]
        }

        culprits.append(named.map(pin => pin.panel))
      }
    }

    all_pins = sheets.flat_map(sheet => sheet.pins()).map(pin => pin.panel)
    expect message
      == if not culprits.is_empty() {
        "pinned {labels(culprits)} {if culprits.size == 1 { "is" } else { "are" }} in the way{if repack_may_help { ": repack, unpin or add stock" } else { ": unpin or add stock" }}"
      } else if all_pins.is_empty() {
        "no room left: repack or add stock"
      } else {
        "no room left around pinned {labels(all_pins)}: repack, unpin or add stock"
      }
  }
}

fn pin_in_eighths(index: Size, number: Int, x: Int, y: Int) -> Placement {
  Placement { ..placed(index, number, 0, 0, is_pinned: true), x: x * inch / 8, y: y * inch / 8 }
}

// Three rows of pins, of the parts from `first` on, and a door under them.
fn crowded_sheet(first: Size, door: Size, door_x: Int = 5) -> Sheet {
  sheet_of(
    List.filled_by(3, i => pin_in_eighths(first, i + 1, i * 249, 0))
      + List.filled_by(4, i => pin_in_eighths(first + 1, i + 1, i * 185, 97))
      + List.filled_by(3, i => pin_in_eighths(first + 2, i + 1, i * 249, 178))
      + [pin_in_eighths(door, 1, door_x * 8, 267)]
  )
}

// These sheets are all the stock that there is.
fn filled(take parts: List<Part>, take sheets: List<Sheet>) -> Plan {
  job = job_of(parts, [stock(96, 48, sheets.size)], thin_blade)
  fill.complete(job, sheets)
}

fn message_of(plan: Plan) -> Text { shortfalls(plan)[0].reason.message() }
fn three_rows() -> List<Part> { [part(31, 12, 3), part(23, 10, 4), part(31, 11, 3)] }

test "the one pin to release on a crowded sheet is named, whenever its part was entered" {
  (door, top) = (part(25, 14), part(70, 14))
  expect message_of(filled(three_rows() + [door, top], [crowded_sheet(0, 3)]))
    == "pinned D1 is in the way: unpin or add stock"
  expect filled(three_rows() + [door, top], [crowded_sheet(0, 3, 0)]).unplaced().is_empty()
  expect message_of(filled([door] + three_rows() + [top], [crowded_sheet(1, 0)]))
    == "pinned A1 is in the way: unpin or add stock"
}

test "a crowded sheet's pin is named along with another sheet's" {
  parts = three_rows() + [part(25, 14), part(40, 30), part(70, 14)]
  pinned = filled(parts, [crowded_sheet(0, 3), sheet_of([placed(4, 1, 28, 9, true)], 2)])
  expect message_of(pinned) == "pinned D1, E1 are in the way: unpin or add stock"
  loose = filled(parts, [crowded_sheet(0, 3), sheet_of([placed(4, 1, 28, 9)], 2)])
  expect message_of(loose) == "pinned D1 is in the way: repack, unpin or add stock"
  expect repack(loose, 0, 20_000).unplaced().is_empty()
}

test "if either of two pins would do, the smaller is named, and then the earlier" {
  (left, top) = (placed(0, 1, 0, 0, is_pinned: true), part(60, 30))
  two_parts = sheet_of([left, placed(1, 1, 76, 0, is_pinned: true)])
  expect message_of(filled([part(30, 48), part(20, 48), top], [two_parts]))
    == "pinned B1 is in the way: unpin or add stock"
  expect message_of(filled([part(20, 48), part(20, 48), top], [two_parts]))
    == "pinned A1 is in the way: unpin or add stock"
  one_part = sheet_of([left, placed(0, 2, 76, 0, is_pinned: true)])
  expect message_of(filled([part(20, 48, 2), top], [one_part]))
    == "pinned A1 is in the way: unpin or add stock"
}

test "a reason considers only the part's own material, and two of them name it" {
  expect shortfalls(short_five_ways())
      .map(shortfall => "{labels(shortfall.panels)}: {shortfall.reason.message()}")
    == [
      "B1: pinned A1 is in the way: unpin or add stock",
      "C2: no room left: repack or add stock",
      "D1: larger than any stock of 1/4 birch",
      "E1: no stock of walnut",
      "F1: it has no material",
    ]
}

test "with no stock at all, that's the reason for a part of any material" {
  plan = Plan.empty(Job { ..short_five_ways().job, stock: [] })
  expect shortfalls(plan).map(shortfall => shortfall.reason) == List.filled(6, Reason.no_stock)
}

test "a material that has stock gets the reasons and the pins that it would alone" (
  drawn: MixedPlan,
) {
  plan = drawn.plan()
  parts = plan.job.parts
  for row in plan.job.stock {
    positions = List
      .filled_by(parts.size, index => index)
      .filter(index => parts[index].material == row.material)
    expected = shortfalls(alone(plan, row.material)).map(shortfall => {
      pins = shortfall.reason.pins().map(pin => Panel { ..pin, part: positions[pin.part] })
      match shortfall.reason {
        :pins_in_the_way(_, repack_may_help) => Reason.pins_in_the_way(pins, repack_may_help)
        :stock_is_full(_) => Reason.stock_is_full(pins)
        else => shortfall.reason
      }
    })

    found = shortfalls(plan).filter(shortfall => positions.has(shortfall.part))
    expect found.map(shortfall => shortfall.reason) == expected
  }
}
