// Repacking, and comparing the layouts that have been tried.
part of app

// The attempts, and then the layout that's in use if it isn't one of them.
pub fn App.attempts(self) -> List<Frozen<Attempt>> {
  var attempts = @history.current.attempts
  attempts.push_unique(@history.current.in_use)
  attempts
}

// The layout that's on the screen.
pub fn App.shown(self) -> Frozen<Attempt> {
  if @tab is :attempts { @attempts()[@selected_attempt] } else { @history.current.in_use }
}

fn App.position_in_use(self) -> Size {
  @attempts().find(@history.current.in_use) else panic("the list always has it")
}

// Each repack draws one of these, so that it doesn't repeat a search from an earlier run, or one
// that panicked.
const seed_count = 1 << 48

// Each material keeps the better of its old and new layouts. Both the plan that was there and that
// result become attempts. If nothing new is kept, the worse plan that was found is the attempt.
pub fn App.repack(edit self) {
  if @plan().job.parts.is_empty() { return @warn("There are no parts to pack.") }
  packed = repack(@plan(), Random.below(seed_count), @effort)
  kept = best_of_each_material([packed, @plan()])
  found = attempt_of(if kept == @plan() { packed } else { kept })

  var attempts = @attempts()
  attempts.push_unique(found)
  number = 1 + (attempts.find(found) else panic("it was just added"))
  was = @history.current.in_use
  @record(@version_with(if found.score > was.score { was } else { found }, attempts))
  @say(
    if found.score < was.score {
      "Attempt {number} is better: {summary.one_line(found.plan.value)}. 3 compares the attempts."
    } else if found.score == was.score {
      "Attempt {number} is as good as the last. 3 compares the attempts."
    } else {
      "Attempt {number} is worse, so the layout stays as it was. 3 compares the attempts."
    }
  )
}

// Goes back to an attempt, with the pins that it had.
pub fn App.use_attempt(edit self) {
  attempts = @attempts()
  @say("Attempt {@selected_attempt + 1} is in use.")
  if @selected_attempt == @position_in_use() { return }
  @record(@version_with(attempts[@selected_attempt], attempts))
}

pub fn App.remove_attempt(edit self) {
  if @selected_attempt == @position_in_use() { return @warn("That's the layout in use.") }
  var version = @history.current
  _ = version.attempts.remove(@selected_attempt)
  @record(version)
}
