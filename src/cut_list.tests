import ./helpers { job_of, part, placed, sheet_of, stock }
import ./job { Part, Stock }

test "the list has what's missing, the parts, a drawing, the cuts and the stock that's left" {
  job = job_of([Part { ..part(60, 20, 2), name: "Door" }, part(99, 9)], [stock(96, 42, 2)])
  plan = Plan.of(job, [sheet_of([placed(0, 1, 0, 0, is_pinned: true), placed(0, 2, 0, 21)])])
  text = write(plan)
  expect text.starts_with("CUT LIST: 1 sheet, 1 offcut, 4% waste\n")
  expect text.contains("NOT PLACED\nPart (B1): larger than any stock\n")
  expect text.contains("A  Door  60 × 20  2    along length\n")
  expect text.contains(
    "|                   *A1 Door                    |...........................|\n"
  )
  expect text.ends_with("""
       Cut       Piece    Which            At                Frees
    1  Crosscut  96 × 42  whole sheet      60 from the left  offcut
    2  Rip       60 × 42  left of cut 1    20 from the top   A1
    3  Rip       60 × 21  bottom of cut 2  20 from the top   A2

    STOCK LEFT, with the grain along each length
    Stock       Size     Qty  Kind
    Ply         96 × 42  1    sheet
    Ply offcut  35 × 42  1    leftover

    """)
}

test "a name can't send codes to the printer" {
  job = job_of(
    [Part { ..part(96, 48, 2), name: "a\x1b[2Jb" }],
    [Stock { ..stock(96, 48, 2), name: "\x0c" }],
  )
  text = write(Plan.of(job, [sheet_of([placed(0, 1, 0, 0)])]))
  expect not text.has('\x1b') and not text.has('\x0c') and text.contains("It needs no cuts.")
}
