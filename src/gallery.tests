import ./length { inch }

const full_sheet = Rect.at(0, 0, 96 * inch, 48 * inch)

fn screen(size: (Int, Int), sheets: [Rect], focus: Size) -> Text {
  var frame = Frame.new(size)
  draw(edit frame, sheets, focus, index => Picture {
    title: drawing.Title { name: "Sheet", number: index + 1, size: "its size" },
    bounds: sheets[index],
    kerf: 0,
  })

  frame.text()
}

test "one sheet fills the width" {
  expect screen((41, 20), [full_sheet], 0).lines()[1] == "▕" + "░".repeat(40)
}

test "sheets shrink so that they all show" {
  text = screen((100, 30), List.filled(4, full_sheet), 0)
  expect text.contains("Sheet #1") and text.contains("Sheet #4") and not text.contains("more")
}

test "too many to read are shown a page at a time" {
  text = screen((40, 19), List.filled(5, full_sheet), 2)
  expect text.contains("Sheet #3")
    and text.contains("sheets 3–4 of 5")
    and not text.contains("Sheet #2")
}

type Inches = Int where 1 <= it <= 200
type Cells = Int where 0 <= it <= 120

test "the sheet in focus shows on any screen that has room for a title" (
  sizes: List<(Inches, Inches)>,
  columns: Cells,
  rows: Cells,
) {
  sheets = [full_sheet]
    + sizes.first_items(12).map(((length, width)) => Rect.at(0, 0, length * inch, width * inch))
  text = screen((columns, rows), sheets, sheets.size - 1)
  expect columns < 10 or rows < 3 or text.contains("Sheet #{sheets.size}")
}
