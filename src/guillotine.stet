// Finds edge-to-edge cuts for a set of rectangles.
//
// Any cut that misses every rectangle is safe to make, since what could be sawn before it still can
// be afterward. So nothing here has to go back and try another.
import ./geometry { Axis, Rect }
import ./length { Length }
import ./saw { Cut, Sawing }

// Rectangles that no cut on one axis can separate, and the stretch of that axis that they cover.
data Band { start: Int, end: Int, rects: List<Rect> }

fn bands(rects: [Rect], axis: Axis, kerf: Length) -> List<Band> {
  var found = List<Band>()
  for rect in rects.sorted_by(rect => rect.start(axis)) {
    if edit found.last() is some(band) and rect.start(axis) < band.end + kerf {
      band.end = max(band.end, rect.end(axis))
      band.rects.push(rect)
    } else {
      found.push(Band { start: rect.start(axis), end: rect.end(axis), rects: [rect] })
    }
  }

  found
}

// Returns cuts that free every wanted piece, or none if there aren't any. It starts with rips,
// unless starting with crosscuts takes fewer cuts.
pub fn find_sawing(sheet: Rect, kerf: Length, wanted: [Rect]) -> Sawing? {
  claim if result is some(sawing) {
    sawing.sheet == sheet and sawing.kerf == kerf and sawing.wanted == wanted
  }

  var rips_first = List<Cut>(), crosscuts_first = List<Cut>()
  add_cuts(edit rips_first, sheet, wanted, :y, kerf, is_first_stage: true)
  add_cuts(edit crosscuts_first, sheet, wanted, :x, kerf, is_first_stage: true)
  cuts = if crosscuts_first.size < rips_first.size { crosscuts_first } else { rips_first }
  Sawing.check(sheet, kerf, copy wanted, cuts)
}

// Cuts the board into strips on one axis, and then each strip on the other. It stops where no cut
// is left to make, whether or not the pieces are free.
fn add_cuts(
  edit cuts: List<Cut>,
  board: Rect,
  wanted: [Rect],
  axis: Axis,
  kerf: Length,
  is_first_stage: Bool = false,
) {
  var rest = board, strips = List<(Rect, List<Rect>)>()
  for band in bands(wanted, axis, kerf) {
    if band.start > rest.start(axis) {
      trim = Cut { board: rest, axis, at: band.start - kerf }
      cuts.push(trim)
      rest = trim.far_side(kerf)
    }

    if band.end < rest.end(axis) {
      cut = Cut { board: rest, axis, at: band.end }
      cuts.push(cut)
      strips.push((cut.near_side(), band.rects))
      rest = cut.far_side(kerf)
    } else {
      strips.push((rest, band.rects))
    }
  }

  for (strip, rects) in strips {
    if strip != board or is_first_stage { add_cuts(edit cuts, strip, rects, axis.other(), kerf) }
  }
}

// Returns the rectangles that no cuts can separate from `added`, as in a pinwheel or an overlap.
// There are none if it can be sawn free. `rects` themselves have to be possible to saw.
pub fn tangled_with(added: Rect, rects: [Rect], kerf: Length) -> List<Rect> {
  var group = copy rects
  group.push(added)
  loop {
    size_before = group.size
    for axis in Axis.all {
      band = bands(group, axis, kerf).first_where(band => band.end >= added.end(axis))
        else panic("every rectangle is in a band")
      group = band.rects
    }

    if group.size == size_before { break }
  }

  _ = group.remove(group.find(added) else panic("the group was chosen to hold it"))
  group
}
