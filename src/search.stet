// Searches for a good layout around the pins, by simulated annealing. Each step takes a few panels
// off a few sheets and puts them back another way. A panel always goes in the corner of a free
// rectangle, and two cuts divide what's left, so every layout that's tried can be sawn.
part exact_fit

import random { Rng }
import ./geometry { Axis, Rect }
import ./guillotine
import ./job { Job, Part, Stock, allows }
import ./layout { Panel, Placement, Sheet, SheetId, has_same_pins, unplaced_panels, unused_sheet }
import ./score { Cost, StockUsed }

// A panel of this part, in the corner of `space`.
data Spot { part: Size, is_turned: Bool, space: Rect }

// A sheet that's being packed. `pinned` is its position among the sheets that have pins. Whatever
// else is in a spot's space was put there after it.
data Bin { stock: Size, pinned: Size?, spots: List<Spot>, free: List<Rect> }

// How many of each row of stock are unused, which is 0 for another material's. If whole sheets are
// rationed, `sheets_allowed` is how many more may be started, of any size.
data Spare { counts: List<Int>, sheets_allowed: Int? = none }

// Some sheets, the parts of the panels that aren't on them, and the stock that's still to spare.
data Packing { bins: List<Bin>, waiting: List<Size>, spare: Spare }

// A few sheets and waiting panels that were lifted out of a packing, as they were and repacked.
// `work` is roughly how much that took.
data Change { before: Packing, after: Packing, work: Int }

// `divisions[i]` has ways to divide the wood around the pins of `pinned[i]` into rectangles.
// `on_hand` and `largest_area` are of this material's stock.
data Problem {
  job: read Job,
  material: Str,
  pinned: [Sheet],
  divisions: List<List<List<Rect>>>,
  on_hand: List<Stock>,
  largest_area: F64,
}

// The search cools as its work uses up its effort.
data Cooling { effort: Size, work: Int = 0 }

const divisions_per_sheet = 24
const sheets_per_step = 3
const waiting_per_step = 4
const work_per_step = 100
const work_to_copy_bin = 20

// Saving sheets gets this share of the effort again, so leftovers can make a repack take 1.6 times
// as long. That's within the double that NOTES.md allows, and enough for slow/spare_sheets.py to
// find hardly any kitchen that loses a sheet.
const sheet_saving_percent = 60

// In the units of `Problem.reward`.
const first_temperature = 0.02
const last_temperature = 0.0001

// As a share of the largest sheet's area.
const placing_temperature = 0.003

// Packs one material, just as if the job had no other. `pinned` has its sheets that have pins, with
// nothing else on them. `effort` is roughly how many places it may try, and leftovers add to that.
// It's not a time, so that the same seed always gives the same layout.
pub fn pack(job: Job, material: Str, pinned: [Sheet], seed: Int, effort: Size) -> List<Sheet> {
  claim has_same_pins(result, pinned)

  var rng = random.new(seed)
  problem = Problem.of(job, material, pinned, edit rng) else return copy pinned
  panels = unplaced_panels(job, pinned).filter(panel => job.parts[panel.part].material == material)
  var packing = problem.first_packing(panels, edit rng)
  problem.improve(edit packing, effort, edit rng)
  to_sheets(job, pinned, panels, problem.exact_fit(packing) else packing.bins)
}

// Returns none if the material has no stock.
fn Problem.of(job: Job, material: Str, pinned: [Sheet], edit rng: Rng) -> Problem? {
  Job { parts, stock: on_hand, .. } = job.only(material)
  largest_area = try on_hand.map(stock => float_area(stock.rect())).max_by(area => area)
  divisions = pinned.map(sheet => divisions_around(job, sheet, parts, edit rng))
  Problem { job, material, pinned, divisions, on_hand, largest_area }
}

// Places the panels in one pass, and leaves out any that no stock would hold.
fn Problem.first_packing(self, panels: [Panel], edit rng: Rng) -> Packing {
  waiting = panels
    .map(panel => panel.part)
    .filter(part => @on_hand.any(stock => @job.parts[part].fits(stock.usable(@job.settings))))
  counts = @job.stock.map(stock => if stock.material == @material { Int(stock.count) } else { 0 })
  var packing = Packing { bins: [], waiting, spare: Spare { counts } }
  for index, sheet in @pinned {
    stock = sheet.id.stock
    packing.bins.push(Bin { stock, pinned: index, spots: [], free: @divisions[index][0] })
    packing.spare.add(@job, stock, -1)
  }

  @place_waiting(edit packing, edit rng)
  packing
}

fn Problem.improve(self, edit packing: Packing, effort: Size, edit rng: Rng) {
  var cooling = Cooling { effort }
  @anneal(edit packing, edit cooling, effort / 4, edit rng)

  // By now the sheets are well filled, and there's still time to tidy whatever this finds.
  if cooling.work < effort and @on_hand.any(stock => stock.kind is :leftover) {
    @save_sheets(edit packing, effort * sheet_saving_percent / 100, edit rng)
  }

  @anneal(edit packing, edit cooling, effort, edit rng)
}

// Goes on until the work so far reaches `until`.
fn Problem.anneal(self, edit packing: Packing, edit cooling: Cooling, until: Size, edit rng: Rng) {
  while cooling.work < until {
    cooling.work += @try_better_layout(edit packing, cooling.temperature(), edit rng)
  }
}

fn Cooling.temperature(self) -> F64 {
  first_temperature * (last_temperature / first_temperature).pow(F64(@work) / F64(@effort))
}

fn float_area(rect: Rect) -> F64 { F64(rect.length()) * F64(rect.width()) }

fn divisions_around(job: Job, sheet: Sheet, parts: [Part], edit rng: Rng) -> List<List<Rect>> {
  var divisions = List<List<Rect>>()
  for attempt in 0..divisions_per_sheet {
    divisions.push_unique(
      guillotine.divide_free_wood(
        sheet.id.usable(job),
        sheet.rects(job),
        job.settings.kerf,
        gap => job.settings.is_worth_keeping(gap) or parts.any(part => part.fits(gap)),
        gaps => if attempt == 0 { guillotine.largest(gaps) } else { gaps[rng.below(gaps.size)] },
      )
    )
  }

  divisions
}

// It may take a dozen leftovers to replace a sheet, and each is a step for the worse until the
// last. So this takes a sheet away, and looks for room for its panels, for as long as that
// succeeds.
fn Problem.save_sheets(self, edit packing: Packing, effort: Size, edit rng: Rng) {
  var work = 0
  while work < effort {
    var trial = @without_a_sheet(packing) else return
    work += trial.bins.sum(bin => work_to_copy_bin + bin.spots.size)
    goal = @waiting_area(packing)
    while @waiting_area(trial) > goal {
      if work >= effort { return }
      work += @try_placing_more(edit trial, edit rng)

      // Here, each step also adds up what's waiting, and looks through the stock for some of it.
      work += trial.waiting.size + @on_hand.size
    }

    trial.spare.sheets_allowed = none
    packing = trial
  }
}

// Takes the panels off the emptiest whole sheet that has no pin, and allows no other in its place.
fn Problem.without_a_sheet(self, packing: Packing) -> Packing? {
  index = try packing.bins.find_min_by(bin => (not @may_go(bin), bin.filled_area(@job)))
  if not @may_go(packing.bins[index]) { return none }
  var fewer = packing
  bin = fewer.bins.swap_remove(index)
  fewer.spare.add(@job, bin.stock, 1)
  fewer.spare.sheets_allowed = 0
  fewer.waiting.append(bin.spots.map(spot => spot.part))
  fewer
}

fn Problem.may_go(self, bin: Bin) -> Bool {
  bin.pinned is none and @job.stock[bin.stock].kind is :sheet
}

fn Problem.waiting_area(self, packing: Packing) -> i128 {
  packing.waiting.sum(part => @job.parts[part].area())
}

fn Bin.filled_area(self, job: Job) -> i128 { @spots.sum(spot => job.parts[spot.part].area()) }

// Makes a change, and keeps it unless the layout is worse by more than the heat allows. Returns
// roughly how much work that was.
fn Problem.try_better_layout(self, edit packing: Packing, temperature: F64, edit rng: Rng) -> Int {
  // The emptiest sheet is the likeliest to be saved, so half of the changes include it.
  var lifted = List<Bin>()
  if rng.below(2) == 0
      and packing.bins.find_min_by(bin => (bin.pinned is not none, bin.spots.size))
        is some(emptiest) {
    lifted.push(packing.bins.swap_remove(emptiest))
  }

  Change { before, after, work } = @lift_and_repack(edit packing, lifted, edit rng)
  allowance = draw_allowance(temperature, edit rng)
  (old_cost, new_cost) = (@cost(before), @cost(after))
  is_kept =
    new_cost < old_cost or (new_cost == old_cost and @reward(after) + allowance >= @reward(before))
  packing.put_back(if is_kept { after } else { before })
  work
}

// Makes a change, and judges it only by the area that it leaves waiting. Returns roughly how much
// work that was.
fn Problem.try_placing_more(self, edit packing: Packing, edit rng: Rng) -> Int {
  Change { before, after, work } = @lift_and_repack(edit packing, [], edit rng)
  allowance = draw_allowance(placing_temperature, edit rng)
  is_kept = F64(@waiting_area(after) - @waiting_area(before)) / @largest_area <= allowance
  packing.put_back(if is_kept { after } else { before })
  work
}

// How much worse a change may be, and still be kept.
fn draw_allowance(temperature: F64, edit rng: Rng) -> F64 {
  -temperature * (1.0 - rng.float()).ln()
}

// Lifts out a few more sheets to join `lifted`, some waiting panels and all of the spare stock. One
// side of the change then has to be put back.
fn Problem.lift_and_repack(
  self,
  edit packing: Packing,
  take lifted: List<Bin>,
  edit rng: Rng,
) -> Change {
  spare = replace(edit packing.spare, Spare { counts: [] })
  var before = Packing { bins: lifted, waiting: [], spare }
  move_some(edit packing.bins, edit before.bins, 1 + rng.below(sheets_per_step), edit rng)
  move_some(edit packing.waiting, edit before.waiting, waiting_per_step, edit rng)

  var after = copy before
  @take_apart(edit after, edit rng)
  moved_count = after.waiting.size
  @place_waiting(edit after, edit rng)
  work = work_per_step
    + packing.bins.size / 8
    + after.bins.sum(bin => bin.spots.size + moved_count * (bin.free.size + 1))
  Change { before, after, work }
}

fn Packing.put_back(edit self, take lifted: Packing) {
  Packing { bins, waiting, spare } = take lifted
  @bins.append(bins)
  @waiting.append(waiting)
  @spare = spare
}

fn move_some<T: Owned>(edit source: List<T>, edit target: List<T>, count: Int, edit rng: Rng) {
  for _ in 0..min(count, source.size) { target.push(source.swap_remove(rng.below(source.size))) }
}

// Takes some panels off each sheet, and returns any sheet that's left bare to the stock.
fn Problem.take_apart(self, edit packing: Packing, edit rng: Rng) {
  for edit bin in packing.bins {
    if rng.below(6) == 0 {
      for spot in bin.spots { packing.waiting.push(spot.part) }
      bin.spots.clear()
      if bin.pinned is some(index) {
        bin.free = @divisions[index][rng.below(@divisions[index].size)]
      }
    }

    for _ in 0..1 + rng.below(2) {
      space = (rng.choice(bin.spots) else break).space
      for spot in bin.spots {
        if space.contains(spot.space) { packing.waiting.push(spot.part) }
      }

      bin.spots.retain(spot => not space.contains(spot.space))
      bin.free.retain(free => not space.contains(free))
      bin.free.push(space)
    }

    if bin.is_bare() { packing.spare.add(@job, bin.stock, 1) }
  }

  packing.bins.retain(bin => not bin.is_bare())
}

fn Bin.is_bare(self) -> Bool { @pinned is none and @spots.is_empty() }

// Places the waiting panels, roughly from the largest down. Those that don't fit go on waiting.
fn Problem.place_waiting(self, edit packing: Packing, edit rng: Rng) {
  (rule, disorder) = (rng.below(3), rng.float())
  var queue = replace(edit packing.waiting, []).map(index => {
    shape = @job.parts[index].rect(0, 0, false)
    size = match rule {
      0 => F64(shape.length())
      1 => F64(shape.width())
      else => float_area(shape).sqrt()
    }

    (index, size * (1.0 + disorder * rng.float()))
  })

  queue.sort_by(((_, size)) => -size)

  for (index, _) in queue {
    is_placed = @place(edit packing.bins, index, edit rng)
      or (@open_sheet(edit packing, index, edit rng) and @place(edit packing.bins, index, edit rng))
    if not is_placed { packing.waiting.push(index) }
  }
}

// Starts on any unused sheet that would hold the part.
fn Problem.open_sheet(self, edit packing: Packing, part: Size, edit rng: Rng) -> Bool {
  var choices = List<Size>()
  for index, stock in @job.stock {
    if packing.spare.has(@job, index) and @job.parts[part].fits(stock.usable(@job.settings)) {
      choices.push(index)
    }
  }

  stock = rng.choice(choices) else return false
  packing.spare.add(@job, stock, -1)
  packing.bins.push(Bin {
    stock,
    pinned: none,
    spots: [],
    free: [@job.stock[stock].usable(@job.settings)],
  })

  true
}

// Whether a piece from this row of stock may be started.
fn Spare.has(self, job: Job, stock: Size) -> Bool {
  @counts[stock] > 0 and not (@sheets_allowed == 0 and job.stock[stock].kind is :sheet)
}

fn Spare.add(edit self, job: Job, stock: Size, count: Int) {
  @counts[stock] += count
  if @sheets_allowed is some(allowed) and job.stock[stock].kind is :sheet {
    @sheets_allowed = allowed + count
  }
}

// Puts a panel where it spoils the least free wood, give or take some chance.
fn Problem.place(self, edit bins: List<Bin>, index: Size, edit rng: Rng) -> Bool {
  part = @job.parts[index]
  var best: (Size, Size, Bool, Axis)? = none, least_loss = F64.infinity()
  for bin_index, bin in bins {
    for space_index, space in bin.free {
      for is_turned in [false, true] {
        if not part.fits_lying(space, is_turned) { continue }
        worth = @worth(space)
        for axis in [Axis.x, Axis.y] {
          (beside, beyond) = @remainders(space, part, is_turned, axis)
          loss = (worth - @worth(beside) - @worth(beyond)) * (1.0 + rng.float())
          if loss < least_loss {
            (best, least_loss) = ((bin_index, space_index, is_turned, axis), loss)
          }
        }
      }
    }
  }

  (bin_index, space_index, is_turned, axis) = best else return false
  edit bin = bins[bin_index]
  space = bin.free.swap_remove(space_index)
  bin.spots.push(Spot { part: index, is_turned, space })
  (beside, beyond) = @remainders(space, part, is_turned, axis)
  for rest in [beside, beyond] {
    if not rest.is_empty() { bin.free.push(rest) }
  }

  true
}

// What's left of `space` when a strip is cut off on `axis`, and the part is cut from that strip.
fn Problem.remainders(self, space: Rect, part: Part, is_turned: Bool, axis: Axis) -> (Rect, Rect) {
  panel = part.rect(space.left, space.top, is_turned)
  strip = space.before(axis, panel.end(axis))
  kerf = @job.settings.kerf
  (
    strip.after(axis.other(), panel.end(axis.other()) + kerf),
    space.after(axis, panel.end(axis) + kerf),
  )
}

// Squaring the area makes one large rectangle worth more than two halves.
fn Problem.worth(self, free: Rect) -> F64 {
  if free.is_empty() { 0.0 } else { (float_area(free) / @largest_area).powi(2) }
}

// What a step may never make worse.
fn Problem.cost(self, packing: Packing) -> Cost {
  var stock = StockUsed {}
  for bin in packing.bins { stock.add(@job.stock[bin.stock]) }
  Cost { unplaced_area: @waiting_area(packing), stock }
}

// Rewards large offcuts. It also rewards a sheet for being emptier than the others, which is the
// way to do without it.
fn Problem.reward(self, packing: Packing) -> F64 {
  var total = 0.0
  for bin in packing.bins {
    var free_share = 0.0
    for free in bin.free {
      free_share += float_area(free) / @largest_area
      if @job.settings.is_worth_keeping(free) { total += @worth(free) }
    }

    total += free_share * free_share / 2.0
  }

  total
}

// Gives each spot one of `panels`, and each bin a sheet, with the fullest first.
fn to_sheets(job: Job, pinned: [Sheet], panels: [Panel], bins: [Bin]) -> List<Sheet> {
  claim has_same_pins(result, pinned)

  var sheets = copy pinned, unused = panels.reversed().group_by(panel => panel.part)
  for bin in bins.sorted_by(bin => -bin.filled_area(job)) {
    if bin.pinned is none {
      id = unused_sheet(job, sheets, bin.stock) else panic("a bin is opened only on spare stock")
      sheets.push(Sheet { id, placements: [] })
    }

    edit sheet = sheets[bin.pinned else (sheets.size - 1)]
    for spot in bin.spots.sorted_by(spot => (spot.space.left, spot.space.top)) {
      panel = unused.get_or_insert(spot.part, []).pop() else panic("there's a panel for each spot")
      sheet.placements.push(Placement {
        panel,
        x: spot.space.left,
        y: spot.space.top,
        is_turned: spot.is_turned,
      })
    }
  }

  sheets
}
