const sheet = Rect.at(0, 0, 12, 8)

type Kerf = Int where 0 <= it <= 2
type Column = Int where 0 <= it < 12
type Row = Int where 0 <= it < 8
type Extent = Int where 1 <= it <= 6
data Spot { x: Column, y: Row, length: Extent, width: Extent }

fn Spot.rect(self) -> Rect {
  Rect { left: @x, top: @y, right: min(@x + @length, 12), bottom: min(@y + @width, 8) }
}

// The spec's words, done slowly: tries the blade at every position, in every order.
fn can_be_sawn(rects: [Rect], kerf: Int) -> Bool {
  if rects.size <= 1 { return true }
  for at in 0..12 {
    left = rects.filter(rect => rect.right <= at)
    right = rects.filter(rect => rect.left >= at + kerf)
    above = rects.filter(rect => rect.bottom <= at)
    below = rects.filter(rect => rect.top >= at + kerf)
    for (one, other) in [(left, right), (above, below)] {
      divides = one.size > 0 and other.size > 0 and one.size + other.size == rects.size
      if divides and can_be_sawn(one, kerf) and can_be_sawn(other, kerf) { return true }
    }
  }

  false
}

const pinwheel: List<Rect> = [
  Rect.at(0, 0, 7, 2),
  Rect.at(8, 0, 4, 5),
  Rect.at(5, 6, 7, 2),
  Rect.at(0, 3, 4, 5),
]

test "a pinwheel can't be sawn, though nothing overlaps" {
  expect find_sawing(sheet, 1, pinwheel) is none
  expect find_sawing(sheet, 1, pinwheel[..3]) is not none
  expect tangled_with(pinwheel[3], pinwheel[..3], 1).size == 3
}

test "neighbors need the blade's width between them, but the sheet's edge needs none" {
  halves = [Rect.at(0, 0, 5, 8), Rect.at(6, 0, 6, 8)]
  expect find_sawing(sheet, 1, halves)?.cuts == [Cut { board: sheet, axis: :x, at: 5 }]
  expect find_sawing(sheet, 2, halves) is none
}

test "a piece that hangs over the edge can't be sawn" {
  expect find_sawing(sheet, 1, [Rect.at(8, 0, 5, 8)]) is none
}

test "cuts are found exactly when there are any" (spots: List<Spot>, kerf: Kerf) {
  var rects = List<Rect>()
  for spot in spots {
    if rects.size == 7 { break }
    with_spot = rects + [spot.rect()]
    is_possible = can_be_sawn(with_spot, kerf)
    expect (find_sawing(sheet, kerf, with_spot) is not none) == is_possible
    expect tangled_with(spot.rect(), rects, kerf).is_empty() == is_possible
    if is_possible { rects = with_spot }
  }
}

fn sawable_rects(spots: [Spot], kerf: Kerf) -> List<Rect> {
  var rects = List<Rect>()
  for spot in spots {
    if rects.size < 6 and can_be_sawn(rects + [spot.rect()], kerf) { rects.push(spot.rect()) }
  }

  rects
}

test "the hole that would complete a pinwheel is only partly usable" {
  found = gaps(sheet, pinwheel[..3], 1, _ => true)
  expect not found.any(gap => gap.contains(pinwheel[3]))
  expect found.has(Rect.at(0, 3, 7, 2)) and found.has(Rect.at(0, 6, 4, 2))
}

test "a piece can be added exactly where there's a gap" (
  spots: List<Spot>,
  kerf: Kerf,
  length: Extent,
  width: Extent,
) {
  rects = sawable_rects(spots, kerf)
  found = gaps(sheet, rects, kerf, gap => gap.length() >= length and gap.width() >= width)
  for x in 0..=12 - length {
    for y in 0..=8 - width {
      piece = Rect.at(x, y, length, width)
      is_possible =
        rects.all(rect => rect.is_clear_of(piece, kerf)) and can_be_sawn(rects + [piece], kerf)
      expect found.any(gap => gap.contains(piece)) == is_possible
    }
  }
}

test "the wood below two short pieces is kept whole" {
  rects = [Rect.at(0, 0, 3, 8), Rect.at(4, 0, 3, 2), Rect.at(8, 0, 4, 2)]
  expect divide_free_wood(sheet, rects, 1, _ => true, largest) == [Rect.at(4, 3, 8, 5)]
}

test "the free wood can be sawn along with the pieces" (spots: List<Spot>, kerf: Kerf) {
  rects = sawable_rects(spots, kerf)
  free = divide_free_wood(sheet, rects, kerf, _ => true, largest)
  expect find_sawing(sheet, kerf, rects + free) is not none
}
