// The state of the interface, and what the user can do to it. It knows nothing of keys or cells.
part app_attempts, app_editing, app_moving, app_saving

import ./arrange
import ./carry { Carry, Outlook }
import ./form { Answer, Applied, Form, Question }
import ./geometry { Axis }
import ./history { History }
import ./home { Home }
import ./inventory { StockRow }
import ./layout { Panel, Placement, Sheet, has_same_pins, has_same_pins_except, labels, lies_on }
import ./length { Side, inch, millimeter }
import ./plan { Plan }
import ./reasons { Shortfall, shortfalls }
import ./repack { best_of_each_material, repack }
import ./score { Score }
import ./shopping { Purchase }
import ./steps { all_steps }
import ./storage { File, Work }
import ./summary

// A plan, with the facts about it that are too slow to work out for every frame.
pub data Attempt { plan: Frozen<Plan>, shortfalls: List<Shortfall>, score: Score }

// What one undo brings back. All of its attempts are for the same job, and `purchases` are for the
// one in use.
pub data Version {
  in_use: Frozen<Attempt>,
  purchases: List<Purchase>,
  attempts: List<Frozen<Attempt>> = [],
}

pub data Notice { text: Text, is_warning: Bool = false }

pub type Mode = browsing | moving(Move) | editing(Editing) | helping | quitting
pub type Tab = parts | stock | attempts | cuts | materials

// How the program ends. 130 is how a shell reports Ctrl-C.
pub table Ending | exit_code: u8 {
  quit           | 0    // with nothing left to save
  discarded      | 0    // by answering n, which throws away the unsaved work
  set_aside      | 130  // by Ctrl-C, once any unsaved work has been kept
  cut_off        | 130  // by a signal or a closed terminal, which the view never hears of
}

pub type App {
  history: History<Version>,
  // The version that's in the folder, or that a new job started as. After a save that failed, the
  // folder may have the old one or the new, so neither counts.
  saved: Version?,
  effort: Size,
  step_level: Size = 2,
  pub readonly mode: Mode = :browsing,
  // means nothing if there are no parts
  pub readonly selected: Panel = Panel { part: 0, number: 1 },
  pub selected_stock: Size = 0,
  pub selected_material: Size = 0,
  pub selected_cut: Size = 0,
  pub selected_attempt: Size = 0,
  pub attempt_sheet: Int = 0,  // counts round the sheets of the attempt that's shown
  pub readonly tab: Tab = :parts,
  pub notice: Notice? = none,
  pub is_zoomed: Bool = false,
  pub ending: Ending = :cut_off,  // until the user chooses another
}
  // No other action moves a pin, releases one or adds one. The first five say which pins they may
  // change, and the rest bring back a whole layout.
  claim every pub method except [
    toggle_pin,
    put_down,
    turn,
    remove_part,
    remove_stock,
    use_attempt,
    recover,
    undo,
    redo,
  ] {
    has_same_pins(sheets_in_use(@history), sheets_in_use(old @history))
  }

  // A panel neither loses its pin nor gains one while it's picked up and carried.
  claim every pub method {
    if @mode is :moving(move) {
      (old @mode is :moving(was) and carry.is_same_panel(move.carry.placement, was.carry.placement))
        or carry.is_taken_from(
          old @history.current.in_use.plan.value,
          old @selected,
          move.carry.placement,
        )
    }
  }

  // Whatever an action does to the job, the layout or the attempts is one step to undo.
  claim every pub method except [undo, redo] {
    @history == old @history
      or (@history.past == old @history.past + [old @history.current]
        and @history.future.is_empty())
  }

  // Only a save can make the work count as saved.
  claim every pub method except [save] { @saved == old @saved }

spec fn sheets_in_use(history: History<Version>) -> [Sheet] { history.current.in_use.plan.sheets }

// `effort` is how hard a repack searches.
pub fn App.new(work: Work, effort: Size) -> App {
  first = version_of(work)
  App { history: History.new(first), saved: first, effort }
}

fn attempt_of(take plan: Plan) -> Frozen<Attempt> {
  claim result.plan.value == old plan

  Frozen.of(Attempt { shortfalls: shortfalls(plan), score: plan.score(), plan: Frozen.of(plan) })
}

pub fn Attempt.unplaced_count(self) -> Int { @shortfalls.sum(shortfall => shortfall.panels.size) }

pub fn App.plan(self) -> read Plan { @history.current.in_use.plan.value }
pub fn App.shortfalls(self) -> [Shortfall] { @history.current.in_use.shortfalls }
pub fn App.purchases(self) -> [Purchase] { @history.current.purchases }

pub fn App.switch_to(edit self, tab: Tab) {
  @tab = tab
  @selected_attempt = @position_in_use()
}

pub fn App.say(edit self, text: Str) { @notice = Notice { text } }
pub fn App.warn(edit self, text: Str) { @notice = Notice { text, is_warning: true } }

pub fn App.show_help(edit self) { @mode = :helping }
pub fn App.cancel(edit self) { @mode = :browsing }

// Attempts at another job can't be compared with this one, so editing the job drops them.
fn App.commit(edit self, take plan: Plan) {
  claim @plan() == old plan

  attempts: List<Frozen<Attempt>> = if plan.job == @plan().job {
    @history.current.attempts
  } else {
    []
  }

  @record(@version_with(attempt_of(plan), attempts))
}

// Most pins and moves leave the same panels unplaced, so what to buy needn't be worked out again.
fn App.version_with(
  self,
  take in_use: Frozen<Attempt>,
  take attempts: List<Frozen<Attempt>>,
) -> Version {
  purchases = if in_use.plan.job == @plan().job
      and shopping.is_same_shortage(in_use.shortfalls, @shortfalls()) {
    @history.current.purchases
  } else {
    shopping.purchases(in_use.plan.value, in_use.shortfalls)
  }

  Version { in_use, purchases, attempts }
}

fn App.record(edit self, take version: Version) {
  claim @history.current == old version

  if version != @history.current { @history.record(version) }
  @reset_selections()
}

// After a change, each table's selection has to name a row that's there.
fn App.reset_selections(edit self) {
  @selected_cut = 0
  @selected_attempt = @position_in_use()
  @selected_stock = min(@selected_stock, max(inventory.row_count(@plan()) - 1, 0))
  @selected_material = min(@selected_material, max(@plan().job.materials().size - 1, 0))
  parts = @plan().job.parts
  if parts.is_empty() {
    @selected = Panel { part: 0, number: 1 }
    return
  }

  part = min(@selected.part, parts.size - 1)
  @selected = Panel { part, number: min(@selected.number, parts[part].quantity) }
}

pub fn App.undo(edit self) {
  claim if (old @history.past).is_empty() {
    @history == old @history
  } else {
    @history.past + [@history.current] == old @history.past
      and @history.future == old @history.future + [old @history.current]
  }

  if @history.undo() { @say("Undone. U redoes it.") } else { @warn("There's nothing to undo.") }
  @reset_selections()
}

pub fn App.redo(edit self) {
  claim if (old @history.future).is_empty() {
    @history == old @history
  } else {
    @history.future + [@history.current] == old @history.future
      and @history.past == old @history.past + [old @history.current]
  }

  if @history.redo() { @say("Redone.") } else { @warn("There's nothing to redo.") }
  @reset_selections()
}

pub fn App.select_part(edit self, part: Size) {
  if part != @selected.part { @selected = Panel { part, number: 1 } }
}

// Selects the next panel or the one before, going on to the next part after a part's last.
pub fn App.step_panel(edit self, is_forward: Bool) {
  parts = @plan().job.parts
  Panel { part, number } = @selected
  if part >= parts.size { return }
  @selected = if is_forward and number < parts[part].quantity {
    Panel { part, number: number + 1 }
  } else if is_forward {
    Panel { part: (part + 1) % parts.size, number: 1 }
  } else if number > 1 {
    Panel { part, number: number - 1 }
  } else {
    previous = (part + parts.size - 1) % parts.size
    Panel { part: previous, number: parts[previous].quantity }
  }
}

// The position of the selected panel's sheet, or of the first sheet if it isn't placed.
pub fn App.selected_sheet(self) -> Size { @plan().find(@selected)?.0 else 0 }

// Selects a panel on the sheet that's this many further on.
pub fn App.step_sheet(edit self, by: Int) {
  sheets = @plan().sheets
  if sheets.is_empty() { return }
  @selected = sheets[(@selected_sheet() + by).floor_mod(sheets.size)].placements[0].panel
}

pub fn App.toggle_pin(edit self) {
  claim has_same_pins_except(@plan().sheets, old @plan().sheets, old @selected)

  // The panel itself stays where it is.
  claim if (old self).plan().find(old @selected) is some((index, was)) {
    lies_on(@plan().sheets, (old self).plan().sheets[index].id, Placement {
      ..was,
      is_pinned: not was.is_pinned,
    })
  }

  (index, placement) =
    @plan().find(@selected) else return @warn("Only a panel that's on a sheet can be pinned.")
  toggled = Placement { ..placement, is_pinned: not placement.is_pinned }
  plan = arrange.put_down(@plan(), @plan().sheets[index].id, toggled) catch _ {
    panic("a panel can always stay where it is")
  }

  @commit(plan)
  @say(
    "{@selected.label()} is {if toggled.is_pinned { "pinned. r repacks around it" } else { "unpinned" }}."
  )
}

pub fn App.step_cut(edit self, by: Int) {
  if 0 <= @selected_cut + by < all_steps(@plan()).size { @selected_cut += by }
}

// Goes to the next cut or the last one before this that starts a sheet.
pub fn App.step_cut_sheet(edit self, is_forward: Bool) {
  var starts = List<Size>()
  for index, step in all_steps(@plan()) {
    if step.cut == 0 { starts.push(index) }
  }

  @selected_cut = if is_forward {
    starts.first_where(start => start > @selected_cut) else return
  } else {
    starts.last_where(start => start < @selected_cut) else return
  }
}
