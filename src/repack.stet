// Repacks everything that isn't pinned.
import ./fill
import ./job { Job }
import ./layout { Placement, Sheet, SheetId, has_same_pins, is_made_of, lies_on, sheets_of }
import ./plan { Plan }
import ./search

const search_count = 3

// With this effort, each material of a small job takes about half a second.
pub const full_effort = 12_000_000

// Returns the best of several searches for each material. Another `seed` may find another layout.
pub fn repack(plan: Plan, seed: Size, effort: Size) -> Plan {
  require effort <= full_effort
  claim result.job == plan.job
  claim has_same_pins(result.sheets, plan.sheets)

  // A proof would have to show that every layout which the search proposes can be sawn.
  tested claim never panics

  var found = List<Plan>()
  for index in 0..search_count {
    found.push(search_once(plan, seed * search_count + index, effort))
  }

  best_of_each_material(found)
}

fn search_once(plan: Plan, seed: Int, effort: Size) -> Plan {
  claim result.job == plan.job and has_same_pins(result.sheets, plan.sheets)

  job = plan.job
  var sheets = plan.pinned_sheets()
  for material in Set.of(job.parts.map(part => part.material)).keys() {
    // A material with more panels gets longer, up to as long as someone would wait at the keyboard.
    scale = (job.only(material).panel_count() / 30).clamp(1, 4)
    packed = search.pack(job, material, sheets_of(job, sheets, material), seed, effort * scale)
    replace_material(job, edit sheets, material, packed)
  }

  fill.complete(job, sheets)
}

// Takes each material's sheets from the plan that does best by it, or the first of those that tie.
pub fn best_of_each_material(plans: [Plan]) -> Plan {
  require plans.size > 0
  proved require every plan in plans {
    plan.job == plans[0].job and has_same_pins(plan.sheets, plans[0].sheets)
  }

  claim result.job == plans[0].job and has_same_pins(result.sheets, plans[0].sheets)

  job = plans[0].job
  var sheets = copy plans[0].sheets
  for material in job.materials() {
    invariant has_same_pins(sheets, plans[0].sheets)

    best = plans.min_by(plan => plan.score_of(material)) else panic("there's a plan")
    replace_material(job, edit sheets, material, sheets_of(job, best.sheets, material))
  }

  // Finding the cuts and offcuts again is slow on a large job.
  if plans.first_where(plan => plan.sheets == sheets) is some(same) { return same }
  fill.complete(job, sheets)
}

fn replace_material(job: Job, edit sheets: List<Sheet>, material: Str, take others: List<Sheet>) {
  proved require every id: SheetId, pin: Placement {
    if pin.is_pinned {
      lies_on(others, id, pin) == (is_made_of(job, id, material) and lies_on(sheets, id, pin))
    }
  }

  claim has_same_pins(sheets, old sheets)

  sheets.retain(sheet => sheet.id.material(job) != material)
  sheets.append(others)
}
