// Moving and turning a panel by hand.
part of app

// The outlook is kept because it's too slow to work out for every frame.
pub data Move { carry: Carry, outlook: Outlook }

const inch_steps: [Side; 4] = [inch / 16, inch / 4, inch, 6 * inch]
const metric_steps: [Side; 4] = [millimeter, 5 * millimeter, 25 * millimeter, 150 * millimeter]

// How far an arrow moves a panel.
pub fn App.step(self) -> Side {
  if @plan().job.settings.unit is :inches {
    inch_steps[@step_level]
  } else {
    metric_steps[@step_level]
  }
}

pub fn App.change_step(edit self, by: Int) {
  @step_level = (@step_level + by).clamp(0, inch_steps.size - 1)
}

fn App.hold(edit self, take held: Carry) {
  @mode = :moving(Move { outlook: held.outlook(@plan()), carry: held })
}

fn App.held(self) -> Carry? {
  if @mode is :moving(move) { move.carry } else { none }
}

fn App.selected_as_carry(edit self) -> Carry? {
  if @plan().job.parts.is_empty() { return none }
  held = carry.pick_up(@plan(), @selected)
  if held is none { @warn("No stock would hold {@selected.label()}.") }
  held
}

pub fn App.pick_up(edit self) { @hold(@selected_as_carry() else return) }

pub fn App.slide(edit self, axis: Axis, is_forward: Bool, is_to_next_stop: Bool) {
  var held = @held() else return
  held.slide(@plan(), axis, is_forward, if is_to_next_stop { none } else { @step() })
  @hold(held)
}

pub fn App.carry_to_next_sheet(edit self, is_forward: Bool) {
  var held = @held() else return
  held.change_sheet(@plan(), is_forward)
  @hold(held)
}

// A panel that's lying on a sheet turns where it is if there's room. Otherwise it's picked up, for
// the user to find a place.
pub fn App.turn(edit self) {
  claim has_same_pins_except(@plan().sheets, old @plan().sheets, old @selected)

  // One that turns where it lies is still pinned if it was.
  claim if @plan() != old @plan() {
    any sheet in @plan().sheets {
      sheet.placements.any(placement => carry.is_taken_from(old @plan(), old @selected, placement))
    }
  }

  was_lying = @held() is none and @plan().find(@selected) is not none
  var held = @held() else @selected_as_carry() else return
  held.turn(@plan()) catch reason { return @warn(reason.message()) }
  has_room = held.outlook(@plan()) is :fits([])
  @hold(held)
  if was_lying and has_room { @put_down(false) }
}

// A panel that was pinned stays pinned in its new place.
pub fn App.put_down(edit self, pins_it: Bool) {
  claim if old @held() is some(carried) {
    has_same_pins_except(@plan().sheets, old @plan().sheets, carried.placement.panel)
  } else {
    @plan() == old @plan()
  }

  // Unless it's refused, the panel is where it was carried to, and a pin is still a pin.
  claim if old @held() is some(carried) and @mode is :browsing {
    lies_on(@plan().sheets, carried.sheet, Placement {
      ..carried.placement,
      is_pinned: pins_it or carried.placement.is_pinned,
    })
  }

  held = @held() else return
  placement = Placement { ..held.placement, is_pinned: pins_it or held.placement.is_pinned }
  plan = arrange.put_down(@plan(), held.sheet, placement) catch reason {
    return @warn(reason.message())
  }

  if held.outlook(@plan()) is :fits(moved) and not moved.is_empty() {
    @say("{labels(moved)} made way. r repacks whatever isn't pinned.")
  }

  @mode = :browsing
  @commit(plan)
}
