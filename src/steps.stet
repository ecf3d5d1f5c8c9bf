// A plan's cuts as instructions for someone at the saw.
import ./geometry { Axis, Rect }
import ./length { Length }
import ./plan { Plan }
import ./saw { Cut }

// The positions of a sheet in the plan, and of a cut on that sheet.
pub data Step { sheet: Size, cut: Size }

pub data Instruction {
  verb: Text,
  piece: Text,    // the size of the piece in hand
  source: Text,   // where that piece came from
  measure: Text,  // from an edge to the nearer side of the blade
  frees: List<Text>,
}

pub fn all_steps(plan: Plan) -> List<Step> {
  var steps = List<Step>()
  for sheet, sawing in plan.sawings {
    for cut in 0..sawing.cuts.size { steps.push(Step { sheet, cut }) }
  }

  steps
}

table near_edge(axis: Axis) -> Str {
  :x => "left"
  :y => "top"
}

table far_edge(axis: Axis) -> Str {
  :x => "right"
  :y => "bottom"
}

pub fn Step.instruction(self, plan: Plan) -> Instruction {
  sawing = plan.sawings[@sheet]
  cut = sawing.cuts[@cut]
  unit = plan.job.settings.unit
  (near, far) = (cut.near_side(), cut.far_side(sawing.kerf))

  // The measure is of a side that's kept, since scrap may be narrower than the blade.
  (kept, edge) = if sawing.wanted.any(piece => near.contains(piece)) {
    (near, near_edge(cut.axis))
  } else {
    (far, far_edge(cut.axis))
  }

  Instruction {
    verb: if cut.axis is :y { "Rip" } else { "Crosscut" },
    piece: unit.show_size(cut.board.length(), cut.board.width()),
    source: source_of(cut.board, sawing.cuts[..@cut], sawing.kerf),
    measure: "{unit.show(kept.end(cut.axis) - kept.start(cut.axis))} from the {edge}",
    frees: [near, far].filter_map(side => name_of(plan, @sheet, side)),
  }
}

fn source_of(board: Rect, earlier: [Cut], kerf: Length) -> Text {
  for index, cut in reverse earlier {
    if cut.near_side() == board { return "{near_edge(cut.axis)} of cut {index + 1}" }
    if cut.far_side(kerf) == board { return "{far_edge(cut.axis)} of cut {index + 1}" }
  }

  "whole sheet"
}

// Names a piece of wood if it's a finished panel or an offcut.
fn name_of(plan: Plan, sheet: Size, piece: Rect) -> Text? {
  index = try plan.sawings[sheet].wanted.find(piece)
  placement = plan.sheets[sheet].placements.get(index) else return "offcut"
  placement.panel.label()
}

pub fn Instruction.sentence(self) -> Text {
  outcome = if @frees.is_empty() { "" } else { " Frees {@frees.join(" and ")}." }
  "{@verb} the {@piece} piece ({@source}) at {@measure}.{outcome}"
}
