// Fits a few panels around a few pins on one sheet, if any cuts can. It tries every way to make the
// first cut, and then the same on each side of it, so the time grows very quickly with the panels.
part of search

const max_exact_pins = 2
const max_exact_panels = 3

// The search divides the wood around pins without regard to the panels, so it can miss a fit. If it
// has, and there are few enough to try every way, returns just the pinned sheet with all of them on
// it.
fn Problem.exact_fit(self, packing: Packing) -> List<Bin>? {
  [sheet] = @pinned else return none
  if packing.bins.size == 1 and packing.waiting.is_empty() { return none }
  parts = packing.waiting + packing.bins.flat_map(bin => bin.spots.map(spot => spot.part))
  if sheet.placements.size > max_exact_pins or parts.size > max_exact_panels { return none }
  spots = try find_spots(@job, sheet.id.usable(@job), sheet.rects(@job), parts)
  [Bin { stock: sheet.id.stock, pinned: 0, spots, free: [] }]
}

// Returns a spot for each of `parts`, or none if they can't all be sawn from `wood` along with the
// pins. The pins themselves have to be possible to saw from it.
fn find_spots(job: Job, wood: Rect, pins: [Rect], parts: [Size]) -> List<Spot>? {
  if parts.is_empty() { return [] }
  if not parts.all(part => job.parts[part].fits(wood)) { return none }
  if pins.is_empty() and parts is [part] {
    return [Spot { part, is_turned: not job.parts[part].fits_lying(wood, false), space: wood }]
  }

  for (near_parts, far_parts) in ways_to_share(parts) {
    for axis in Axis.all {
      // If only pins are beyond the cut, they need no room to spare.
      starts = if far_parts.is_empty() {
        pins.map(pin => pin.start(axis))
      } else {
        starts_after(job, wood, pins, near_parts, axis)
      }

      for start in starts {
        (near, far) = (wood.before(axis, start - job.settings.kerf), wood.after(axis, start))
        near_pins = pins.filter(pin => near.contains(pin))
        far_pins = pins.filter(pin => far.contains(pin))
        spares_pins = near_pins.size + far_pins.size == pins.size
        if not spares_pins or (near_pins.is_empty() and near_parts.is_empty()) { continue }
        near_spots = find_spots(job, near, near_pins, near_parts) else continue
        far_spots = find_spots(job, far, far_pins, far_parts) else continue
        return near_spots + far_spots
      }
    }
  }

  none
}

// Every way to put each of these on the near side of a cut or the far side.
fn ways_to_share(parts: [Size]) -> List<(List<Size>, List<Size>)> {
  first = parts.first() else return [([], [])]
  var all = List<(List<Size>, List<Size>)>()
  for (near, far) in ways_to_share(parts[1..]) {
    all.push((near + [first], far))
    all.push((near, far + [first]))
  }

  all
}

// Where the far side of a cut may start, with these parts on the near side. Any layout can be slid
// toward the sheet's corner until each cut runs along a pin, or along a row of panels that starts
// at a pin or at the edge, so no other cuts are needed.
fn starts_after(job: Job, wood: Rect, pins: [Rect], parts: [Size], axis: Axis) -> List<Int> {
  kerf = job.settings.kerf
  var starts = pins.map(pin => pin.end(axis) + kerf) + [wood.start(axis)]
  for index in parts {
    part = job.parts[index]
    for start in copy starts {
      for is_turned in [false, true] {
        if not allows(part.grain, is_turned) { continue }
        starts.push_unique(start + part.rect(0, 0, is_turned).end(axis) + kerf)
      }
    }
  }

  starts.filter(start => start < wood.end(axis)).sorted()
}
