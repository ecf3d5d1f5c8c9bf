// Finds edge-to-edge cuts for a set of rectangles.
//
// Any cut that misses every rectangle is safe to make, since what could be sawn before it still can
// be afterward. So nothing here has to go back and try another.
import ./geometry { Axis, Rect }
import ./length { Length }
import ./saw { Cut, Sawing }

// Rectangles that no cut on one axis can separate, and the stretch of that axis that they cover.
data Band { start: Int, end: Int, rects: List<Rect> }

fn bands(rects: [Rect], axis: Axis, kerf: Length) -> List<Band> {
  var found = List<Band>()
  for rect in rects.sorted_by(rect => rect.start(axis)) {
    if edit found.last() is some(band) and rect.start(axis) < band.end + kerf {
      band.end = max(band.end, rect.end(axis))
      band.rects.push(rect)
    } else {
      found.push(Band { start: rect.start(axis), end: rect.end(axis), rects: [rect] })
    }
  }

  found
}

// Returns cuts that free every wanted piece, or none if there aren't any. It starts with rips,
// unless starting with crosscuts takes fewer cuts.
pub fn find_sawing(sheet: Rect, kerf: Length, wanted: [Rect]) -> Sawing? {
  claim if result is some(sawing) {
    sawing.sheet == sheet and sawing.kerf == kerf and sawing.wanted == wanted
  }

  var rips_first = List<Cut>(), crosscuts_first = List<Cut>()
  add_cuts(edit rips_first, sheet, wanted, :y, kerf, is_first_stage: true)
  add_cuts(edit crosscuts_first, sheet, wanted, :x, kerf, is_first_stage: true)
  cuts = if crosscuts_first.size < rips_first.size { crosscuts_first } else { rips_first }
  Sawing.check(sheet, kerf, copy wanted, cuts)
}

// Cuts the board into strips on one axis, and then each strip on the other. It stops where no cut
// is left to make, whether or not the pieces are free.
fn add_cuts(
  edit cuts: List<Cut>,
  board: Rect,
  wanted: [Rect],
  axis: Axis,
  kerf: Length,
  is_first_stage: Bool = false,
) {
  var rest = board, strips = List<(Rect, List<Rect>)>()
  for band in bands(wanted, axis, kerf) {
    if band.start > rest.start(axis) {
      trim = Cut { board: rest, axis, at: band.start - kerf }
      cuts.push(trim)
      rest = trim.far_side(kerf)
    }

    if band.end < rest.end(axis) {
      cut = Cut { board: rest, axis, at: band.end }
      cuts.push(cut)
      strips.push((cut.near_side(), band.rects))
      rest = cut.far_side(kerf)
    } else {
      strips.push((rest, band.rects))
    }
  }

  for (strip, rects) in strips {
    if strip != board or is_first_stage { add_cuts(edit cuts, strip, rects, axis.other(), kerf) }
  }
}

// Returns the rectangles that no cuts can separate from `added`, as in a pinwheel or an overlap.
// There are none if it can be sawn free. `rects` themselves have to be possible to saw.
pub fn tangled_with(added: Rect, rects: [Rect], kerf: Length) -> List<Rect> {
  var group = copy rects
  group.push(added)
  loop {
    size_before = group.size
    for axis in Axis.all {
      band = bands(group, axis, kerf).first_where(band => band.end >= added.end(axis))
        else panic("every rectangle is in a band")
      group = band.rects
    }

    if group.size == size_before { break }
  }

  _ = group.remove(group.find(added) else panic("the group was chosen to hold it"))
  group
}

// Returns the largest places where another piece could lie, with everything still possible to saw.
// They may overlap one another. `is_wanted` drops the small ones, so it has to accept any rectangle
// that's larger than one it accepts.
pub fn gaps(sheet: Rect, rects: [Rect], kerf: Length, is_wanted: fn(Rect) -> Bool) -> List<Rect> {
  var found = List<Rect>(), tried = Set<Rect>()
  var waiting = empty_spaces([sheet], rects, kerf, is_wanted)
  while waiting.pop() is some(space) {
    if tried.has(space) or found.any(gap => gap.contains(space)) { continue }
    tried.add(space)
    tangle = tangled_with(space, rects, kerf)
    if tangle.is_empty() {
      found.retain(gap => not space.contains(gap))
      found.push(space)
      continue
    }

    // Every cut that parts these rectangles runs through the space, so only one side of it is
    // usable.
    for axis in Axis.all {
      for band in bands(tangle, axis, kerf) {
        for side in [space.before(axis, band.start - kerf), space.after(axis, band.end + kerf)] {
          if not side.is_empty() and is_wanted(side) { waiting.push(side) }
        }
      }
    }
  }

  found
}

// Returns the largest rectangles in `areas` that are a blade's width clear of all of `rects`.
pub fn empty_spaces(
  areas: [Rect],
  rects: [Rect],
  kerf: Length,
  is_wanted: fn(Rect) -> Bool,
) -> List<Rect> {
  var spaces = areas.filter(area => is_wanted(area))

  // Going in order keeps the list short.
  for rect in rects.sorted_by(rect => (rect.top, rect.left)) {
    var sides = List<Rect>()
    for space in spaces {
      if space.is_clear_of(rect, kerf) { continue }
      for axis in Axis.all {
        sides.push(space.before(axis, rect.start(axis) - kerf))
        sides.push(space.after(axis, rect.end(axis) + kerf))
      }
    }

    spaces.retain(space => space.is_clear_of(rect, kerf))
    sides.retain(side => not side.is_empty() and is_wanted(side))
    for side in sides.sorted_by(side => -side.area()) {
      if not spaces.any(space => space.contains(side)) { spaces.push(side) }
    }
  }

  spaces
}

// Divides the free wood into wanted rectangles that can all be sawn along with `rects`. `choose`
// says which of the gaps that are left comes next.
pub fn divide_free_wood(
  sheet: Rect,
  rects: [Rect],
  kerf: Length,
  is_wanted: fn(Rect) -> Bool,
  choose: fn([Rect]) -> Rect,
) -> List<Rect> {
  var taken = copy rects
  loop {
    choices = gaps(sheet, taken, kerf, is_wanted)
    if choices.is_empty() { return taken.split_off(rects.size) }
    taken.push(choose(choices))
  }
}

pub fn largest(choices: [Rect]) -> Rect {
  require choices.size > 0

  choices.max_by(choice => choice.area()) else panic("there's at least one")
}
