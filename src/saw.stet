// What a saw can do. This module doesn't look for cuts. It replays the ones that it's given, and is
// the only place that can vouch for them.
import ./geometry { Axis, Rect }
import ./length { Length }

// A cut runs right across `board`, the piece in hand, and turns everything from `at` to `at + kerf`
// on its axis into dust. So a cut on the y axis is a rip, and one on the x axis is a crosscut. The
// blade may hang over the board's edge, to shave off less than its own width.
pub data Cut { board: Rect, axis: Axis, at: Int }

// The claims on a Sawing rest on these two, so each says just which wood it has.
pub fn Cut.near_side(self) -> Rect {
  claim every x: Int, y: Int {
    has_point(result, x, y) == (has_point(@board, x, y) and (if @axis is :x { x } else { y }) < @at)
  }

  @board.before(@axis, @at)
}

pub fn Cut.far_side(self, kerf: Length) -> Rect {
  claim every x: Int, y: Int {
    has_point(result, x, y)
      == (has_point(@board, x, y) and (if @axis is :x { x } else { y }) >= @at + kerf)
  }

  @board.after(@axis, @at + kerf)
}

// Cuts that turn `sheet` into the `wanted` pieces and some scrap.
pub type Sawing {
  pub readonly sheet: Rect,
  pub readonly kerf: Length,
  pub readonly wanted: List<Rect>,
  pub readonly cuts: List<Cut>,
}
  // Each cut is made on a piece that the earlier cuts have left on the bench.
  claim every i in 0..@cuts.size { bench(@sheet, @cuts[..i], @kerf).has(@cuts[i].board) }

  // At the end, each wanted piece is on the bench at its exact size.
  claim every piece in @wanted { bench(@sheet, @cuts, @kerf).has(piece) }

  // No piece hangs over the sheet's edge, shares wood with another or loses any to the blade.
  claim every piece in @wanted { is_within(piece, @sheet) }
  claim are_apart(@wanted, @kerf)
  claim every cut in @cuts {
    every piece in @wanted { spares(cut, piece, @kerf) }
  }

// Returns none unless the cuts, made in this order, give every wanted piece.
pub fn Sawing.check(
  sheet: Rect,
  kerf: Length,
  take wanted: List<Rect>,
  take cuts: List<Cut>,
) -> Sawing? {
  claim if result is some(sawing) {
    sawing.sheet == sheet
      and sawing.kerf == kerf
      and sawing.wanted == old wanted
      and sawing.cuts == old cuts
  }

  var boards: List<Rect> = [sheet]
  for done, cut in cuts {
    invariant boards == bench(sheet, cuts[..done], kerf)
    invariant every board in boards { is_within(board, sheet) }
    invariant every a in boards {
      every b in boards { a == b or is_apart(a, b, kerf) }
    }

    invariant every i in 0..done {
      every board in boards { spares(cuts[i], board, kerf) }
    }

    if not boards.has(cut.board) { return none }
    boards.retain(board => board != cut.board)
    boards.push(cut.near_side())
    boards.push(cut.far_side(kerf))
  }

  for i, piece in wanted {
    if piece.is_empty() or not boards.has(piece) or wanted[..i].has(piece) { return none }
  }

  Sawing { sheet, kerf, wanted, cuts }
}

// The pieces that there are after these cuts. A shaving leaves an empty one.
pub spec fn bench(sheet: Rect, cuts: [Cut], kerf: Length) -> [Rect] {
  last = cuts.last() else return [sheet]
  others = bench(sheet, cuts[..cuts.size - 1], kerf).filter(board => board != last.board)
  others + [last.near_side(), last.far_side(kerf)]
}

pub spec fn has_point(rect: Rect, x: Int, y: Int) -> Bool {
  rect.left <= x < rect.right and rect.top <= y < rect.bottom
}

pub spec fn is_within(inner: Rect, outer: Rect) -> Bool {
  outer.left <= inner.left
    and inner.right <= outer.right
    and outer.top <= inner.top
    and inner.bottom <= outer.bottom
}

pub spec fn is_apart(a: Rect, b: Rect, kerf: Int) -> Bool {
  b.left - a.right >= kerf
    or a.left - b.right >= kerf
    or b.top - a.bottom >= kerf
    or a.top - b.bottom >= kerf
}

pub spec fn are_apart(pieces: [Rect], kerf: Int) -> Bool {
  every i in 0..pieces.size {
    every j in 0..i { is_apart(pieces[i], pieces[j], kerf) }
  }
}

// The piece is to one side of the blade, or isn't part of the board that's being cut.
pub spec fn spares(cut: Cut, piece: Rect, kerf: Int) -> Bool {
  is_apart(piece, cut.board, 0) or match cut.axis {
    :x => piece.right <= cut.at or piece.left >= cut.at + kerf
    :y => piece.bottom <= cut.at or piece.top >= cut.at + kerf
  }
}
