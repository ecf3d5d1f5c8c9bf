import ./any_plan { AnyJob, AnyPlan, MixedPlan }
import ./fill
import ./helpers { job_of, part, stock, wood_of }

test "used sheets go, and an offcut comes in with its grain" {
  plan = fill.complete(
    job_of([part(75, 48), part(30, 30)], [stock(96, 48, 3), stock(30, 30, 1, :leftover)]),
    [],
  )
  expect stock_left(plan)
    == [stock(96, 48, 2), Stock { ..stock(20, 48, 1, :leftover), name: "Ply offcut" }]
}

test "an offcut of an offcut keeps its name" {
  plan = fill.complete(job_of([part(10, 48)], [Stock { ..stock(96, 48), name: "Oak offcut" }]), [])
  expect stock_left(plan).map(left => left.name) == ["Oak offcut"]
}

fn total_area(rows: [Stock]) -> i128 { rows.sum(row => row.rect().area() * i128(row.count)) }

test "no wood appears from nowhere, and no untouched sheet is lost" (drawn: AnyJob) {
  job = drawn.job()
  plan = fill.complete(job, [])
  left = stock_left(plan)
  in_panels = plan.sheets.sum(sheet => sheet.rects(job).sum(rect => rect.area()))
  expect total_area(left) + in_panels <= total_area(job.stock)
  expect left.filter(row => not row.name.ends_with(" offcut")).sum(row => row.count)
      + plan.sheets.size
    == job.stock.sum(row => row.count)
  expect left.count(row => row.name.ends_with(" offcut")) == plan.all_offcuts().size
}

// What's lying around once this sheet is sawn and its panels are taken away, scrap included.
fn wood_left_over(plan: Plan, index: Size) -> List<Rect> {
  (job, sheet) = (plan.job, plan.sheets[index])
  var bench: List<Rect> = [sheet.id.rect(job)]
  for cut in plan.sawings[index].cuts {
    board = bench.remove(bench.find(cut.board) else panic("it's on the bench"))
    beyond = cut.at + job.settings.kerf
    bench.extend(match cut.axis {
      :x => [Rect { ..board, right: cut.at }, Rect { ..board, left: beyond }]
      :y => [Rect { ..board, bottom: cut.at }, Rect { ..board, top: beyond }]
    })
  }

  bench.filter(piece => not sheet.rects(job).has(piece))
}

fn in_order(rows: [Stock]) -> List<Stock> {
  rows.sorted_by(row => (row.name[..], row.material[..], row.length, row.width))
}

test "the stock that's left is the uncut sheets, and each piece on the bench that's worth keeping" (
  drawn: AnyPlan,
  mixed: MixedPlan,
) {
  plan = if each(true, false) { drawn.plan() } else { mixed.plan() }
  settings = plan.job.settings
  least_long = max(settings.offcut_length, settings.offcut_width)
  least_short = min(settings.offcut_length, settings.offcut_width)

  var expected = List<Stock>()
  for index, row in plan.job.stock {
    wood = wood_of(plan.job, index)
    var uncut = 0
    for number in 1..=row.count {
      at = plan.sheets.find_where(
        sheet => sheet.id.stock == index and sheet.id.number == number
      ) else {
        uncut += 1
        continue
      }

      for piece in wood_left_over(plan, at) {
        // Only what's inside the trim counts, and a piece that's kept has none of the trim on it.
        length = min(piece.right, wood.right) - max(piece.left, wood.left)
        width = min(piece.bottom, wood.bottom) - max(piece.top, wood.top)
        if max(length, width) < least_long or min(length, width) < least_short { continue }
        expect wood.contains(piece)
        expected.push(Stock {
          name: "{row.name} offcut",
          length,
          width,
          count: 1,
          kind: :leftover,
          material: row.material,
        })
      }
    }

    if uncut > 0 { expected.push(Stock { ..row, count: uncut }) }
  }

  expect in_order(stock_left(plan)) == in_order(expected)
}
