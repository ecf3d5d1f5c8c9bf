// The forms for a part, a row of stock and the settings: what they ask, and how they're read.
import unicode
import ./job {
  Count, Grain, Job, Part, Settings, Stock, StockKind, max_count, part_letter, spell_material,
}
import ./length { Length, Side, Unit }

// No form asks the same question twice.
pub table Question | label: Str {
  name             | "Name"
  length           | "Length"
  width            | "Width"
  quantity         | "Quantity"
  on_hand          | "On hand"
  grain            | "Grain"
  kind             | "Kind"
  material         | "Material"
  unit             | "Units"
  kerf             | "Blade width"
  offcut_length    | "Offcut length"
  offcut_width     | "Offcut width"
  trim             | "Edge trim"
}

pub type Answer = typed(Text) | chosen(choices: List<Text>, choice: Size)

// `hint` shows while nothing is typed. Any of the `offers` can be picked, to save typing it.
pub data Field { question: Question, answer: Answer, hint: Text = "", offers: List<Text> = [] }

// A position just past the end of its list means a new row.
pub type Subject = part(Size) | stock(Size) | material(Text) | settings

pub data Form { subject: Subject, title: Text, fields: List<Field> }
pub data BadField { question: Question, message: Text }

// The job as a form would have it. `subject` is the form's, but a material has its new name.
pub data Applied { job: Job, subject: Subject }

// What a part and a row of stock have in common.
data Row { name: Text, length: Side, width: Side, count: Count, material: Text }

fn Row.of_part(part: Part) -> Row {
  Part { name, length, width, quantity, material, .. } = part
  Row { name, length, width, count: quantity, material }
}

fn Row.of_stock(stock: Stock) -> Row {
  Stock { name, length, width, count, material, .. } = stock
  Row { name, length, width, count, material }
}

// A new part starts with `material`.
pub fn for_part(job: Job, index: Size, material: Str = "") -> Form {
  part = job.parts.get(index)
  grains = Grain.all.map(grain => "{grain.title}")
  choice = choice_field(:grain, grains, Int(part?.grain else :lengthwise))
  Form {
    subject: :part(index),
    title: if part is none { "New part" } else { "Part {part_letter(index)}" },
    fields: row_fields(job, part.map(Row.of_part), "Part", :quantity, choice, material),
  }
}

// A new row starts with `material`.
pub fn for_stock(job: Job, index: Size, material: Str = "") -> Form {
  stock = job.stock.get(index)
  kinds = StockKind.all.map(kind => "{kind.name}")
  choice = choice_field(:kind, kinds, Int(stock?.kind else :sheet))
  Form {
    subject: :stock(index),
    title: "{if stock is none { "New stock" } else { "Stock" }}: its grain runs along its length",
    fields: row_fields(job, stock.map(Row.of_stock), "Plywood", :on_hand, choice, material),
  }
}

// `row` is none if it's new.
fn row_fields(
  job: Job,
  row: Row?,
  usual_name: Str,
  how_many: Question,
  take choice: Field,
  new_material: Str,
) -> List<Field> {
  [
    Field { question: :name, answer: :typed(row?.name else ""), hint: usual_name },
    length_field(:length, row?.length, job.settings.unit),
    length_field(:width, row?.width, job.settings.unit),
    count_field(how_many, row?.count),
    choice,
    material_field(job, row?.material else new_material),
  ]
}

pub fn for_material(job: Job, material: Str) -> Form {
  Form {
    subject: :material(material),
    title: "Rename: taking another's name merges the two",
    fields: [material_field(job, material)],
  }
}

pub fn for_settings(settings: Settings) -> Form {
  Form {
    subject: :settings,
    title: "Options: the blade, the smallest offcut to keep, the trim",
    fields: [
      choice_field(:unit, Unit.all.map(unit => "{unit.name}"), Int(settings.unit)),
      field_with_suffix(:kerf, settings.kerf, settings.unit),
      field_with_suffix(:offcut_length, settings.offcut_length, settings.unit),
      field_with_suffix(:offcut_width, settings.offcut_width, settings.unit),
      field_with_suffix(:trim, settings.trim, settings.unit),
    ],
  }
}

fn length_field(question: Question, value: Length?, unit: Unit) -> Field {
  text = if value is some(known) { unit.show_for_editing(known) } else { "" }
  hint = if unit is :inches { "such as 23 1/2 or 600mm" } else { "such as 600 or 23 1/2in" }
  Field { question, answer: :typed(text), hint }
}

// The suffix keeps the length as it is when the same form changes the unit.
fn field_with_suffix(question: Question, value: Length, unit: Unit) -> Field {
  text = unit.show_for_editing(value)
  has_suffix = Unit.all.any(each => text.ends_with(each.symbol))
  Field { question, answer: :typed(if has_suffix { text } else { text + unit.symbol }) }
}

fn count_field(question: Question, value: Count?) -> Field {
  Field { question, answer: :typed(if value is some(known) { "{known}" } else { "" }), hint: "1" }
}

fn choice_field(question: Question, take choices: List<Text>, choice: Size) -> Field {
  Field { question, answer: :chosen(choices, choice) }
}

fn material_field(job: Job, material: Str) -> Field {
  offers: List<Text> = if job.names_a_material() { job.materials() } else { [] }
  Field { question: :material, answer: :typed(material), hint: "blank", offers }
}

pub fn Form.field(self, question: Question) -> edit Field {
  @fields[@fields.find_where(field => field.question == question) else panic("this form asks that")]
}

// The offer after the one that's typed, or the one before, going round.
pub fn Field.next_offer(self, is_forward: Bool) -> Answer {
  require @offers.size > 0

  :typed(text) = @answer else panic("a field with offers is typed")
  at = @offers.find(spell_material(text, @offers)) else (if is_forward { -1 } else { 0 })
  :typed(@offers[(at + if is_forward { 1 } else { -1 }).floor_mod(@offers.size)])
}

pub fn Form.apply(self, take job: Job) -> Applied fails BadField {
  match @subject {
    :part(index) => {
      Row { name, length, width, count, material } = @row(job, :quantity)
      grain = Grain.all[@choice(:grain)]
      put(edit job.parts, index, Part { name, length, width, quantity: count, grain, material })
    }
    :stock(index) => {
      Row { name, length, width, count, material } = @row(job, :on_hand)
      kind = StockKind.all[@choice(:kind)]
      put(edit job.stock, index, Stock { name, length, width, count, kind, material })
    }
    :material(was) => {
      // Its own old spelling doesn't win, or its capitals could never be changed.
      name = spell_material(@typed(:material), job.materials().filter(other => other != was))
      renamed = job.with_materials(material => if material == was { name } else { material })
      return Applied { job: renamed, subject: :material(name) }
    }
    :settings => {
      unit = Unit.all[@choice(:unit)]
      job.settings = Settings {
        unit,
        kerf: @length(:kerf, unit),
        offcut_length: @side(:offcut_length, unit),
        offcut_width: @side(:offcut_width, unit),
        trim: @length(:trim, unit),
      }
    }
  }

  Applied { job, subject: @subject }
}

fn put<T: Owned>(edit rows: List<T>, index: Size, take row: T) {
  if index == rows.size { rows.push(row) } else { rows[index] = row }
}

fn Form.row(self, job: Job, how_many: Question) -> Row fails BadField {
  Row {
    name: @text(:name),
    length: @side(:length, job.settings.unit),
    width: @side(:width, job.settings.unit),
    count: @count(how_many),
    material: spell_material(@typed(:material), job.materials()),
  }
}

// A blank name or count takes its hint.
fn Form.text(self, question: Question) -> Text {
  typed = @typed(question)
  if typed.is_empty() { @field(question).hint } else { typed }
}

fn Form.typed(self, question: Question) -> Text {
  :typed(text) = @field(question).answer else panic("this field is typed")
  unicode.trim(text)
}

fn Form.choice(self, question: Question) -> Size {
  :chosen(_, choice) = @field(question).answer else panic("this field is a choice")
  choice
}

fn Form.length(self, question: Question, unit: Unit) -> Length fails BadField {
  length.parse(@typed(question), unit) catch problem {
    fail BadField { question, message: problem.message }
  }
}

fn Form.side(self, question: Question, unit: Unit) -> Side fails BadField {
  Side.of(@length(question, unit))
    else fail BadField { question, message: "it has to be more than 0" }
}

fn Form.count(self, question: Question) -> Count fails BadField {
  if @text(question).to_int() is some(number) and Count.of(number) is some(count) { return count }
  fail BadField { question, message: "write a whole number from 1 to {max_count}" }
}
