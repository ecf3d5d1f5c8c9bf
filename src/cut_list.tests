import ./any_plan { AnyPlan }
import ./fill
import ./geometry { Rect }
import ./helpers {
  job_of, part, part_sized, placed, sheet_of, short_five_ways, sides_and_back, stock, thin_blade,
}
import ./job { Part, Stock }
import ./length { inch }

test "the list has what's missing, the parts, a drawing, the cuts and the stock that's left" {
  job = job_of([Part { ..part(60, 20, 2), name: "Door" }, part(99, 9)], [stock(96, 42, 2)])
  plan = Plan.of(job, [sheet_of([placed(0, 1, 0, 0, is_pinned: true), placed(0, 2, 0, 21)])])
  text = write(plan)
  expect text.starts_with("CUT LIST: 1 sheet, 1 offcut, 4% waste\n")
  expect text.contains("NOT PLACED\nPart (B1): larger than any stock\n")
  expect text.contains("A  Door  60 × 20  2    along length\n")
  expect text.contains(
    "|                   *A1 Door                    |...........................|\n"
  )
  expect text.ends_with("""
       Cut       Piece    Which            At                Frees
    1  Crosscut  96 × 42  whole sheet      60 from the left  offcut
    2  Rip       60 × 42  left of cut 1    20 from the top   A1
    3  Rip       60 × 21  bottom of cut 2  20 from the top   A2

    STOCK LEFT, with the grain along each length
    Stock       Size     Qty  Kind
    Ply         96 × 42  1    sheet
    Ply offcut  35 × 42  1    leftover

    """)
}

test "a stock's long name doesn't push out which sheet to take" {
  name = "3/4 prefinished maple veneer-core plywood, plain sliced, from the yard, A1 face"
  job = job_of([part(60, 40)], [Stock { ..stock(96, 48), name }])
  text = write(Plan.of(job, [sheet_of([placed(0, 1, 0, 0)])]))
  expect text.contains("SHEET 1 OF 1\n {name} #1, 96 × 48\n")
}

test "a name can't send codes to the printer" {
  job = job_of(
    [Part { ..part(96, 48, 2), name: "a\x1b[2Jb" }],
    [Stock { ..stock(96, 48, 2), name: "\x0c" }],
  )
  text = write(Plan.of(job, [sheet_of([placed(0, 1, 0, 0)])]))
  expect not text.has('\x1b') and not text.has('\x0c') and text.contains("It needs no cuts.")
}

test "each part, sheet and row of stock left has its whole material" {
  long = ", prefinished on both faces, plain sliced, veneer core, from the yard across the river"
  text = write(fill.complete(sides_and_back().with_materials(material => material + long), []))
  for line in [
    "A  Side  30 × 20  2    along length  3/4 maple",
    "B  Back  30 × 20  1    along length  1/4 birch",
    "SHEET 1 OF 2\n Ply #1, 96 × 48, 3/4 maple",
    "SHEET 2 OF 2\n Ply #1, 96 × 48, 1/4 birch",
  ] {
    expect text.contains("\n{line}{long}\n")
  }

  left = rows_of(between(text, "along each length\n", "\n\n"))
  expect left.map(row => "{row[3]} of {row[4]}")
    == [
      "sheet of 3/4 maple",
      "sheet of 1/4 birch",
      "leftover of 3/4 maple",
      "leftover of 3/4 maple",
      "leftover of 1/4 birch",
      "leftover of 1/4 birch",
    ].map(row => row + long)
}

test "a material can't send codes to the printer" {
  job = short_five_ways().job.with_materials(material => "{material}\x1b[2J")
  expect not write(fill.complete(job, [])).has('\x1b')
}

test "what to buy and the reasons come before the parts, and nothing bought is left in stock" {
  text = write(short_five_ways())
  expect between(text, "# is scrap.\n", "\n\nPARTS") == """
    Buy 1 sheet of 3/4 maple, 96 × 48
    Buy 1 sheet of 1/4 birch, 60 × 60

    NOT PLACED
    Top (B1): pinned A1 is in the way: unpin or add stock
    Back (C2): no room left: repack or add stock
    Tall back (D1): larger than any stock of 1/4 birch
    Trim (E1): no stock of walnut
    Cleat (F1): it has no material
    """
  expect rows_of(between(text, "along each length\n", "\n\n")).all(row => row[3] == "leftover")
}

test "the trim is given after the blade, and is sawn off the whole sheet like other scrap" {
  job = job_of([part_sized("95 1/2", "47 1/2")], [stock(96, 48, 2)], thin_blade, trim: inch / 4)
  text = write(fill.complete(job, []))
  expect text.lines()[2..4] == [
    "The blade is 1/8 wide, and runs just beyond each measure.",
    "Whole sheets lose 1/4 at each edge.",
  ]
  expect text.ends_with("""
       Cut       Piece            Which            At                      Frees
    1  Rip       96 × 48          whole sheet      47 3/4 from the bottom
    2  Rip       96 × 47 3/4      bottom of cut 1  47 1/2 from the top
    3  Crosscut  96 × 47 1/2      top of cut 2     95 3/4 from the right
    4  Crosscut  95 3/4 × 47 1/2  right of cut 3   95 1/2 from the left    A1

    STOCK LEFT, with the grain along each length
    Stock  Size     Qty  Kind
    Ply    96 × 48  1    sheet

    """)
}

// The rest of this file saws on paper. It reads only the printed words, with its own arithmetic.

// A printed length in nanometers, and how far out it may be if it's marked as rounded.
data Reading { length: Int, doubt: Int }

table Scale   | one: Int   | rounding: Int {
  inches      | 25_400_000 | 25_400_000 / 128 + 1
  millimeters | 1_000_000  | 50_000
}

fn whole(digits: Str) -> Int { digits.to_int() else panic("\"{digits}\" isn't a number") }

fn Scale.read(self, text: Str) -> Reading {
  var length = 0
  for word in text.trim_prefix("~").words() {
    length += match (word.cut('/'), word.cut('.')) {
      ((above, some(below)), _) => @one * whole(above) / whole(below)
      (_, (units, some(places))) => @one * whole(units + places) / Int(10).pow(places.size)
      else => @one * whole(word)
    }
  }

  Reading { length, doubt: if text.starts_with("~") { @rounding } else { 0 } }
}

// A piece of wood, where it was in its sheet, and how far out rounding may have put its edges.
data Piece { rect: Rect, doubt: Int = 0 }

fn Piece.is_at(self, rect: Rect) -> Bool {
  [
    @rect.left - rect.left,
    @rect.top - rect.top,
    @rect.right - rect.right,
    @rect.bottom - rect.bottom,
  ].all(error => error.abs() <= @doubt)
}

// Whether it's the size that a text such as "24 × 11 1/2" gives, along the grain and then across.
fn Piece.measures(self, size: Str, scale: Scale) -> Bool {
  (along, some(across)) = size.cut_text(" × ") else return false
  [
    (scale.read(along), @rect.right - @rect.left),
    (scale.read(across), @rect.bottom - @rect.top),
  ].all(((said, real)) => (said.length - real).abs() <= said.doubt + 2 * @doubt)
}

// Returns the two sides of a cut that's just beyond `measure` from this edge, each with its name.
fn Piece.saw(self, edge: Str, measure: Reading, blade: Reading) -> List<(Text, Piece)> {
  Rect { left, top, right, bottom } = @rect
  (kept, lost) = (measure.length, measure.length + blade.length)
  (first, second) = match edge {
    "left" => (Rect { ..@rect, right: left + kept }, Rect { ..@rect, left: left + lost })
    "right" => (Rect { ..@rect, right: right - lost }, Rect { ..@rect, left: right - kept })
    "top" => (Rect { ..@rect, bottom: top + kept }, Rect { ..@rect, top: top + lost })
    else => (Rect { ..@rect, bottom: bottom - lost }, Rect { ..@rect, top: bottom - kept })
  }

  is_rip = edge is "top" | "bottom"
  expect 0 < kept <= 2 * @doubt + measure.doubt + if is_rip { bottom - top } else { right - left }
  doubt = @doubt + measure.doubt + blade.doubt
  [
    (if is_rip { "top" } else { "left" }, Piece { rect: first, doubt }),
    (if is_rip { "bottom" } else { "right" }, Piece { rect: second, doubt }),
  ]
}

fn between(text: Str, start: Str, end: Str) -> Str {
  (text.cut_text(start).1 else panic("the list has no \"{start}\"")).cut_text(end).0
}

// The cells of each row below a table's heading.
fn rows_of(lines: Str) -> List<List<Text>> {
  lines.lines()[1..].map(line => {
    line.split_text("  ").map(cell => Text(cell.trim())).filter(cell => not cell.is_empty())
  })
}

// Follows one sheet's cuts. `marks` has the name and place of each piece that's meant to come out
// of it. Returns those pieces as they came off the saw.
fn saw_on_paper(
  sheet: Rect,
  cuts: Str,
  marks: [(Text, Rect)],
  blade: Reading,
  scale: Scale,
) -> List<(Text, Piece)> {
  if cuts == "It needs no cuts." {
    expect marks.map(mark => mark.1) == [sheet]
    return [(marks[0].0, Piece { rect: sheet })]
  }

  var bench = Map<Text, Piece>(), freed = List<(Text, Piece)>(), waiting = copy marks
  bench["whole sheet"] = Piece { rect: sheet }
  for index, row in rows_of(cuts) {
    [number, verb, size, which, at, ..] = row else panic("a row has too few cells")
    piece = bench.swap_remove(which) else panic("there's no {which} on the bench")
    (measure, some(edge)) = at.cut_text(" from the ") else panic("there's no edge to measure from")
    expect whole(number) == index + 1 and piece.measures(size, scale)
    expect verb == if edge is "top" | "bottom" { "Rip" } else { "Crosscut" }

    var labels = (row.get(5) else "").words().map(word => Text(word.trim_suffix(",")))
    for (name, side) in piece.saw(edge, scale.read(measure), blade) {
      if labels.first() is some(label)
          and waiting.find_where(mark => mark.0 == label and side.is_at(mark.1)) is some(found) {
        _ = waiting.remove(found)
        freed.push((labels.remove(0), side))
      } else {
        bench["{name} of cut {number}"] = side
      }
    }

    expect labels == []
  }

  expect waiting == []
  freed
}

test "following the printed words frees each panel under its label, from its place on its sheet" (
  drawn: AnyPlan,
) {
  plan = drawn.plan()
  text = write(plan)
  scale = Scale.from_name(between(text, "length × width in ", ".")) else panic("there's no unit")
  blade = scale.read(between(text, "The blade is ", " wide"))
  has_trim = text.contains("Whole sheets lose ")
  trim =
    scale.read(if has_trim { between(text, "Whole sheets lose ", " at each edge.") } else { "0" })
  expect has_trim == (plan.job.settings.trim > 0)
  expect (trim.length - plan.job.settings.trim).abs() <= trim.doubt
  parts = rows_of(between(text, "\nPARTS\n", "\n\n"))
  var offcut_rows =
    rows_of(between(text, "along each length\n", "\n\n")).filter(row => row[0].ends_with("offcut"))
  var accounted_for = List<Text>()

  expect text.count("\nSHEET ") == plan.sheets.size
  for index, sheet in plan.sheets {
    stock = plan.job.stock[sheet.id.stock]
    bounds = Rect { left: 0, top: 0, right: stock.length, bottom: stock.width }
    section = text.cut_text("\nSHEET {index + 1} OF {plan.sheets.size}\n").1
      else panic("a sheet is missing")
    expect Piece { rect: bounds }.measures(
      between(section, "{stock.name} #{sheet.id.number}, ", "\n").trim_chars("_"),
      scale,
    )

    marks = sheet.placements.map(placement => (placement.panel.label(), placement.rect(plan.job)))
      + plan.offcuts(index).map(offcut => (Text("offcut"), offcut))
    freed = saw_on_paper(bounds, between(section, "\n\n", "\n\n"), marks, blade, scale)

    if stock.kind is :sheet {
      for (_, piece) in freed {
        Rect { left, top, right, bottom } = piece.rect
        margins = [left, top, stock.length - right, stock.width - bottom]
        expect margins.all(margin => margin + piece.doubt >= plan.job.settings.trim)
      }
    }

    // Two offcuts can differ by less than the rounding, so they're told apart by their order.
    for rect in plan.offcuts(index) {
      row = offcut_rows.remove(0)
      expect row[0] == "{stock.name} offcut"
        and Piece { rect }.measures(row[1], scale)
        and row[2] == "1"
    }

    for (label, piece) in freed {
      if label == "offcut" { continue }
      [_, _, size, _, grain] =
        parts.first_where(row => label.starts_with(row[0])) else panic("no such part")
      turned = size.split_text(" × ").list().reversed().join(" × ")
      expect (grain != "along width" and piece.measures(size, scale))
        or (grain != "along length" and piece.measures(turned, scale))
      accounted_for.push(label)
    }
  }

  expect offcut_rows == []

  // Every panel that the table of parts calls for is either sawn or said to be missing, just once.
  if text.contains("NOT PLACED") {
    for line in between(text, "NOT PLACED\n", "\n\n").lines() {
      accounted_for.append(between(line, "(", ")").split_text(", ").map(label => Text(label)))
    }
  }

  expect accounted_for.sorted()
    == parts.flat_map(row => List.filled_by(whole(row[3]), index => "{row[0]}{index + 1}"))

  // Nothing is rounded if everything was typed in whole steps of the job's own unit.
  if drawn.job.ruler is :inches | :millimeters | :decimals { expect text.count("~") == 1 }
}
