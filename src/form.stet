// The forms for a part, a row of stock and the settings: what they ask, and how they're read.
import unicode
import ./job {
  Count, Grain, Job, Part, Settings, Stock, StockKind, max_count, part_letter, spell_material,
}
import ./length { Length, Side, Unit }

pub type Answer = typed(Text) | chosen(choices: List<Text>, choice: Size)

// `hint` shows while nothing is typed. Any of the `offers` can be picked, to save typing it.
pub data Field { label: Text, answer: Answer, hint: Text = "", offers: List<Text> = [] }

// A position just past the end of its list means a new row.
pub type Subject = part(Size) | stock(Size) | material(Text) | settings

pub data Form { subject: Subject, title: Text, fields: List<Field> }
pub data BadField { field: Size, message: Text }

// A new part starts with `material`.
pub fn for_part(job: Job, index: Size, material: Str = "") -> Form {
  part = job.parts.get(index)
  Form {
    subject: :part(index),
    title: if part is none { "New part" } else { "Part {part_letter(index)}" },
    fields: [
      Field { label: "Name", answer: :typed(part?.name else ""), hint: "Part" },
      length_field("Length", part?.length, job.settings.unit),
      length_field("Width", part?.width, job.settings.unit),
      count_field("Quantity", part?.quantity),
      Field {
        label: "Grain",
        answer: :chosen(Grain.all.map(grain => "{grain.title}"), Int(part?.grain else :lengthwise)),
      },
      material_field(job, part?.material else material),
    ],
  }
}

// A new row starts with `material`.
pub fn for_stock(job: Job, index: Size, material: Str = "") -> Form {
  stock = job.stock.get(index)
  Form {
    subject: :stock(index),
    title: "{if stock is none { "New stock" } else { "Stock" }}: its grain runs along its length",
    fields: [
      Field { label: "Name", answer: :typed(stock?.name else ""), hint: "Plywood" },
      length_field("Length", stock?.length, job.settings.unit),
      length_field("Width", stock?.width, job.settings.unit),
      count_field("On hand", stock?.count),
      Field {
        label: "Kind",
        answer: :chosen(StockKind.all.map(kind => "{kind.name}"), Int(stock?.kind else :sheet)),
      },
      material_field(job, stock?.material else material),
    ],
  }
}

pub fn for_material(job: Job, material: Str) -> Form {
  Form {
    subject: :material(material),
    title: "Rename: taking another's name merges the two",
    fields: [material_field(job, material)],
  }
}

pub fn for_settings(settings: Settings) -> Form {
  Form {
    subject: :settings,
    title: "Options: the blade, the smallest offcut to keep, the trim",
    fields: [
      Field {
        label: "Units",
        answer: :chosen(Unit.all.map(unit => "{unit.name}"), Int(settings.unit)),
      },
      field_with_suffix("Blade width", settings.kerf, settings.unit),
      field_with_suffix("Offcut length", settings.offcut_length, settings.unit),
      field_with_suffix("Offcut width", settings.offcut_width, settings.unit),
      field_with_suffix("Edge trim", settings.trim, settings.unit),
    ],
  }
}

fn length_field(label: Str, value: Length?, unit: Unit) -> Field {
  text = if value is some(known) { unit.show_for_editing(known) } else { "" }
  hint = if unit is :inches { "such as 23 1/2 or 600mm" } else { "such as 600 or 23 1/2in" }
  Field { label, answer: :typed(text), hint }
}

// The suffix keeps the length as it is when the same form changes the unit.
fn field_with_suffix(label: Str, value: Length, unit: Unit) -> Field {
  text = unit.show_for_editing(value)
  has_suffix = Unit.all.any(each => text.ends_with(each.symbol))
  Field { label, answer: :typed(if has_suffix { text } else { text + unit.symbol }) }
}

fn count_field(label: Str, value: Count?) -> Field {
  Field { label, answer: :typed(if value is some(known) { "{known}" } else { "" }), hint: "1" }
}

fn material_field(job: Job, material: Str) -> Field {
  offers: List<Text> = if job.names_a_material() { job.materials() } else { [] }
  Field { label: "Material", answer: :typed(material), hint: "blank", offers }
}

// The offer after the one that's typed, or the one before, going round.
pub fn Field.next_offer(self, is_forward: Bool) -> Answer {
  require @offers.size > 0

  :typed(text) = @answer else panic("a field with offers is typed")
  at = @offers.find(spell_material(text, @offers)) else (if is_forward { -1 } else { 0 })
  :typed(@offers[(at + if is_forward { 1 } else { -1 }).floor_mod(@offers.size)])
}

// Returns the job as this form would have it.
pub fn Form.apply(self, take job: Job) -> Job fails BadField {
  unit = job.settings.unit
  match @subject {
    :part(index) => {
      part = Part {
        name: @text(0),
        length: @side(1, unit),
        width: @side(2, unit),
        quantity: @count(3),
        grain: Grain.all[@choice(4)],
        material: spell_material(@typed(5), job.materials()),
      }

      if index == job.parts.size { job.parts.push(part) } else { job.parts[index] = part }
    }
    :stock(index) => {
      stock = Stock {
        name: @text(0),
        length: @side(1, unit),
        width: @side(2, unit),
        count: @count(3),
        kind: StockKind.all[@choice(4)],
        material: spell_material(@typed(5), job.materials()),
      }

      if index == job.stock.size { job.stock.push(stock) } else { job.stock[index] = stock }
    }
    :material(was) => {
      name = @new_name(job, was)
      job = job.with_materials(material => if material == was { name } else { material })
    }
    :settings => {
      new_unit = Unit.all[@choice(0)]
      job.settings = Settings {
        unit: new_unit,
        kerf: @length(1, new_unit),
        offcut_length: @side(2, new_unit),
        offcut_width: @side(3, new_unit),
        trim: @length(4, new_unit),
      }
    }
  }

  job
}

// What this form renames the material to. Its own old spelling doesn't win, or its capitals could
// never be changed.
pub fn Form.new_name(self, job: Job, was: Str) -> Text {
  spell_material(@typed(0), job.materials().filter(other => other != was))
}

// A blank name or count takes its hint.
fn Form.text(self, field: Size) -> Text {
  typed = @typed(field)
  if typed.is_empty() { @fields[field].hint } else { typed }
}

fn Form.typed(self, field: Size) -> Text {
  :typed(text) = @fields[field].answer else panic("this field is typed")
  unicode.trim(text)
}

fn Form.choice(self, field: Size) -> Size {
  :chosen(_, choice) = @fields[field].answer else panic("this field is a choice")
  choice
}

fn Form.length(self, field: Size, unit: Unit) -> Length fails BadField {
  length.parse(@typed(field), unit) catch problem {
    fail BadField { field, message: problem.message }
  }
}

fn Form.side(self, field: Size, unit: Unit) -> Side fails BadField {
  Side.of(@length(field, unit)) else fail BadField { field, message: "it has to be more than 0" }
}

fn Form.count(self, field: Size) -> Count fails BadField {
  if @text(field).to_int() is some(number) and Count.of(number) is some(count) { return count }
  fail BadField { field, message: "write a whole number from 1 to {max_count}" }
}
