// Adding, changing and removing parts and stock.
part of app

// `problem` says why the form was last refused.
pub data Editing { form: Form, problem: Text = "" }

fn App.open(edit self, take opened: Form) { @mode = :editing(Editing { form: opened }) }

pub fn App.add_part(edit self) {
  @open(form.for_part(@plan().job, @plan().job.parts.size, @selected_part_material()))
}

pub fn App.add_stock(edit self) {
  material: Text = @selected_stock_row()?.stock().material else ""
  @open(form.for_stock(@plan().job, @plan().job.stock.size, material))
}

// It's blank if the table is empty.
pub fn App.selected_part_material(self) -> Text {
  @plan().job.parts.get(@selected.part)?.material else ""
}

// It's none if the table is empty.
pub fn App.selected_stock_row(self) -> StockRow? {
  inventory.row_at(@plan(), inventory.offcuts(@plan()), @selected_stock)
}

pub fn App.edit_settings(edit self) { @open(form.for_settings(@plan().job.settings)) }

pub fn App.edit_part(edit self) { @open(form.for_part(@plan().job, @selected.part)) }

pub fn App.edit_stock(edit self) {
  if @selected_stock_row() is some(:offcut(_)) { return @warn(offcut_warning) }
  @open(form.for_stock(@plan().job, @selected_stock))
}

pub fn App.rename_material(edit self) {
  material = @plan().job.materials().get(@selected_material) else return
  @open(form.for_material(@plan().job, material))
}

const offcut_warning =
  "That offcut comes from this layout. Press o to set the smallest one to keep."

pub fn App.answer(edit self, question: Question, take answer: Answer) {
  if edit @mode is :editing(editing) { editing.form.field(question).answer = answer }
}

// Closes the form if it's accepted. Otherwise returns the answer to correct, if one is to blame.
pub fn App.submit(edit self) -> Question? {
  :editing(editing) = copy @mode else return none
  applied = editing.form.apply(@plan().job) catch bad {
    @mode = :editing(Editing { ..editing, problem: "{bad.question.label}: {bad.message}." })
    return bad.question
  }

  edited = arrange.edit_job(@plan(), applied.job) catch reason {
    @mode = :editing(Editing { ..editing, problem: reason.message() })
    return none
  }

  @mode = :browsing
  @select_subject(applied)
  match edited.movement {
    :stayed => {}
    :slid => @say("Panels slid in together to clear the trim.")
    :found_room => @say("Panels went wherever there was room. r looks for a better layout.")
  }

  @commit(edited.plan)
  none
}

fn App.select_subject(edit self, applied: Applied) {
  match applied.subject {
    :part(index) => @select_part(index)
    :stock(index) => @selected_stock = index
    :material(name) =>
      @selected_material = applied.job.materials().find(name) else panic("its rows have that name")
    :settings => {}
  }
}

pub fn App.remove_part(edit self) {
  claim @plan() == old @plan()
    or arrange.has_pins_without_part(@plan().sheets, old @plan().sheets, old @selected.part)

  name = (@plan().job.parts.get(@selected.part) else return).name
  @say("Removed {name}. u brings it back.")
  @commit(arrange.remove_part(@plan(), @selected.part))
}

pub fn App.remove_stock(edit self) {
  claim @plan() == old @plan()
    or arrange.has_pins_without_stock(@plan().sheets, old @plan().sheets, old @selected_stock)

  if @selected_stock_row() is some(:offcut(_)) { return @warn(offcut_warning) }
  name = (@plan().job.stock.get(@selected_stock) else return).name
  plan = arrange.remove_stock(@plan(), @selected_stock) catch reason {
    return @warn(reason.message())
  }

  @say("Removed {name}. u brings it back.")
  @commit(plan)
}
