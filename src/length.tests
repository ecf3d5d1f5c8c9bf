test "a length can be written in several ways" {
  text = each("23 1/2", "23-1/2", " 23.5 ", "23 1/2\"", "23.5 in", "596.9mm", "59.69 CM")
  expect parse(text, :inches) == 596_900_000
}

test "a length with no suffix is in the job's unit" {
  expect parse("600", :millimeters) == 600 * millimeter
  expect parse("3/4", :inches) == 19_050_000
  expect parse(".098", :inches) == 2_489_200
}

test "anything else is refused, and nothing is rounded" {
  text =
    each("", ".", "-3", "-1/2", "1/0", "231/2", "1 2", "1 2 1/2", "1/2 3", "1.2.3", "mm", "1e3")
  expect parse(text, :inches) fails :unreadable
  expect parse("1/3", :inches) fails :too_fine
  expect parse("100000.001", :millimeters) fails :too_long
  expect parse("9".repeat(40), :inches) fails :too_long
}

test "a length is shown exactly, or marked as rounded" {
  expect Unit.inches.show(596_900_000) == "23 1/2"
  expect Unit.inches.show(inch / 8) == "1/8"
  expect Unit.inches.show(2_489_200) == "0.098"
  expect Unit.inches.show(600 * millimeter) == "~23 5/8"
  expect Unit.millimeters.show(596_900_000) == "596.9"
  expect Unit.millimeters.show(inch / 64) == "~0.4"
}

test "opening a form and accepting it changes no length" (length: Length, unit: Unit) {
  expect parse(unit.show_for_editing(length), unit) == length
}

test "any text is read or refused" (text: Text, unit: Unit) {
  _ = parse(text, unit) catch _ { 0 }
}
