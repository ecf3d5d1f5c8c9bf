// What the cabinetmaker enters: the parts to cut, the stock on hand and the saw's settings.
import json { Json }
import unicode
import ./geometry { Rect }
import ./length { Length, Side, Unit, inch, millimeter }

// The upper limit only catches a slip of the finger, which would otherwise freeze the screen.
pub const max_count = 9999
pub type Count = Int where 1 <= it <= max_count

// Which side of a part the grain has to run along.
pub table Grain | title: Str     | mark: Str {
  lengthwise    | "along length" | "↔"
  widthwise     | "along width"  | "↕"
  either        | "either way"   | "·"
}

// A job spells each material one way, so they're compared as they are. Blank is a material too.
pub data Part {
  name: Text,
  length: Side,
  width: Side,
  quantity: Count,
  grain: Grain,
  material: Text = "",
}

pub type StockKind = sheet | leftover

// The grain of stock runs along its length, even in a leftover that's wider than it's long.
pub data Stock {
  name: Text,
  length: Side,
  width: Side,
  count: Count,
  kind: StockKind,
  material: Text = "",
}

pub data Settings {
  unit: Unit,
  kerf: Length,  // the blade's width
  // The smallest offcut that's worth keeping, whichever way it lies.
  offcut_length: Side,
  offcut_width: Side,
  trim: Length = 0,  // what a whole sheet loses at each edge, blade included
}

pub data Job { settings: Settings, parts: List<Part> = [], stock: List<Stock> = [] }

pub Job is Json

pub table default_settings(unit: Unit) -> Settings {
  :inches      => Settings { unit, kerf: inch / 8, offcut_length: 12 * inch, offcut_width: 4 * inch }
  :millimeters => Settings { unit, kerf: 3 * millimeter, offcut_length: 300 * millimeter, offcut_width: 100 * millimeter }
}

// Whether the part may lie this way. One that isn't turned has its length along the sheet's grain.
pub table allows(grain: Grain, is_turned: Bool) -> Bool {
  :lengthwise | true  => false
  :widthwise  | false => false
  _           | _     => true
}

pub fn Part.rect(self, x: Length, y: Length, is_turned: Bool) -> Rect {
  if is_turned { Rect.at(x, y, @width, @length) } else { Rect.at(x, y, @length, @width) }
}

pub fn Part.fits_lying(self, space: Rect, is_turned: Bool) -> Bool {
  shape = @rect(0, 0, is_turned)
  allows(@grain, is_turned) and shape.length() <= space.length() and shape.width() <= space.width()
}

pub fn Part.fits(self, space: Rect) -> Bool {
  @fits_lying(space, false) or @fits_lying(space, true)
}

pub fn Part.area(self) -> i128 { i128(@length) * i128(@width) }

pub fn Stock.rect(self) -> Rect { Rect.at(0, 0, @length, @width) }

// The wood that panels and offcuts may come from. It's empty if the trim leaves nothing.
pub fn Stock.usable(self, settings: Settings) -> Rect {
  trim = if @kind is :sheet { settings.trim } else { 0 }
  Rect { left: trim, top: trim, right: @length - trim, bottom: @width - trim }
}

// Whether a panel could be cut from an unused sheet of this stock.
pub fn Stock.can_hold(self, part: Part, settings: Settings) -> Bool {
  @material == part.material and part.fits(@usable(settings))
}

// In the order that the stock first lists them, and then any that only parts have.
pub fn Job.materials(self) -> List<Text> {
  Set.of(@stock.map(stock => stock.material) + @parts.map(part => part.material)).keys()
}

// A job with only blanks is shown and printed with no word of materials.
pub fn Job.names_a_material(self) -> Bool {
  @stock.any(stock => stock.material != "") or @parts.any(part => part.material != "")
}

// Capitals and extra spaces don't count, and a spelling that's already `known` wins.
pub fn spell_material(typed: Str, known: [Text]) -> Text {
  key = unicode.name_key(tidy(typed))
  tidy(known.first_where(material => unicode.name_key(tidy(material)) == key) else typed)
}

fn tidy(text: Str) -> Text { unicode.words(text).join(" ") }

expect spell_material(" 1/4  Birch", ["3/4 maple", "1/4 birch"]) == "1/4 birch"
expect spell_material("ÉRABLE\u{a0}", ["érable"]) == "érable"
expect spell_material(" Black \t Walnut ", ["walnut"]) == "Black Walnut"
expect spell_material("  ", ["walnut"]) == ""

// The job with each material spelled as it's first listed.
pub fn Job.respelled(self) -> Job {
  known = @materials()
  @with_materials(material => spell_material(material, known))
}

pub fn Job.with_materials(self, new_name: fn(Str) -> Text) -> Job {
  Job {
    settings: @settings,
    parts: @parts.map(part => Part { ..part, material: new_name(part.material) }),
    stock: @stock.map(stock => Stock { ..stock, material: new_name(stock.material) }),
  }
}

// The job with just this material's rows. Their positions change, so layouts don't carry over.
pub fn Job.only(self, material: Str) -> Job {
  Job {
    settings: @settings,
    parts: @parts.filter(part => part.material == material),
    stock: @stock.filter(stock => stock.material == material),
  }
}

pub fn Job.panel_count(self) -> Int { @parts.sum(part => part.quantity) }

pub fn Settings.is_worth_keeping(self, offcut: Rect) -> Bool {
  (offcut.length() >= @offcut_length and offcut.width() >= @offcut_width)
    or (offcut.width() >= @offcut_length and offcut.length() >= @offcut_width)
}

// Parts are lettered like a spreadsheet's columns: A to Z, and then AA.
pub fn part_letter(index: Size) -> Text {
  last = Char(u8(65 + index % 26))
  if index < 26 { "{last}" } else { "{part_letter(index / 26 - 1)}{last}" }
}

expect [0, 25, 26, 701, 702].map(index => part_letter(index)) == ["A", "Z", "AA", "ZZ", "AAA"]
