import ./any_plan { MixedPlan }
import ./arrange
import ./helpers {
  job_of, maple, part, part_in, part_sized, short_five_ways, stock, stock_in, thin_blade, wood_of,
}
import ./job { Stock }
import ./length { inch }

fn to_buy(plan: Plan) -> List<Purchase> { purchases(plan, reasons.shortfalls(plan)) }
fn messages(plan: Plan) -> List<Text> { to_buy(plan).map(purchase => purchase.message(plan.job)) }

test "only panels that fit a sheet of their material are bought for" {
  expect messages(short_five_ways())
    == ["Buy 1 sheet of 3/4 maple, 96 × 48", "Buy 1 sheet of 1/4 birch, 60 × 60"]
}

test "the size is the largest whole sheet's, and then the earliest's" {
  on_hand: List<Stock> = [stock(60, 60), stock(99, 50, 1, :leftover), stock(48, 96), stock(96, 48)]
  expect messages(fill.complete(job_of([part(48, 48, 7)], on_hand), []))
    == ["Buy 2 sheets, 48 × 96"]
}

test "there's nothing to suggest for a material that has only leftovers" {
  job = job_of([part_in(maple, 40, 40, 5)], [stock(96, 48), stock_in(maple, 96, 48, 1, :leftover)])
  expect messages(fill.complete(job, [])) == []
}

test "sheets are bought at their full size, for the panels that fit them once they're trimmed" {
  job = job_of(
    [part_sized("47 15/16", "23 15/16", 4), part_sized("95 9/16", "20")],
    [stock(96, 48)],
    thin_blade,
    trim: inch / 4,
  )
  expect messages(fill.complete(job, [])) == ["Buy 3 sheets, 96 × 48"]
}

test "the count may be more than a row can have" {
  set_time_limit(120s)
  job = job_of([part(90, 40, max_count), part(90, 40, 9)], [stock(96, 48)])
  expect to_buy(fill.complete(job, [])) == [Purchase { stock: 0, count: max_count + 8 }]
}

// Makes the edit as the user would, and looks for a panel that's left off but fits the new sheets.
fn is_enough(plan: Plan, index: Size, count: Size) -> Bool {
  var job = plan.job
  job.stock[index].count += count
  row = job.stock[index]
  arrange.change_job(plan.sheets, job).unplaced().all(panel => {
    left_off = job.parts[panel.part]
    left_off.material != row.material or not left_off.fits(wood_of(job, index))
  })
}

type Extra = Int where 0 <= it <= 8

test "adding what I'm told to buy places every panel that fits, and no fewer sheets would" (
  drawn: MixedPlan,
  extra: [Extra; 12],
  is_edited_by_hand: Bool,
) {
  set_time_limit(120s)
  before = drawn.plan()
  var job = before.job
  for index, edit row in job.parts { row.quantity += extra[index] }
  plan = if is_edited_by_hand {
    Plan.of(job, before.sheets)
  } else {
    fill.complete(job, before.sheets)
  }

  var expected = List<Purchase>()
  for material in job.materials() {
    var largest: Size? = none, area: i128 = 0
    for index, row in job.stock {
      if row.material == material and row.kind is :sheet and row.rect().area() > area {
        (largest, area) = (index, row.rect().area())
      }
    }

    index = largest else continue
    var count = 0
    while not is_enough(plan, index, count) { count += 1 }
    if count > 0 { expected.push(Purchase { stock: index, count }) }
  }

  expect to_buy(plan) == expected
}
