// Saving, and keeping track of what isn't saved.
part of app

fn version_of(work: Work) -> Version {
  in_use = attempt_of(work.plan)
  Version {
    purchases: shopping.purchases(work.plan, in_use.shortfalls),
    in_use,
    attempts: work.attempts.map(attempt => attempt_of(attempt)),
  }
}

pub fn App.work(self) -> Work {
  Work { plan: @plan(), attempts: @history.current.attempts.map(attempt => attempt.plan.value) }
}

pub fn App.has_unsaved_changes(self) -> Bool { @history.current != @saved }

// Takes up the work of a run that was interrupted, as a change that can be undone.
pub fn App.recover(edit self, work: Work) {
  @record(version_of(work))
  if @has_unsaved_changes() {
    @say("This is unsaved work from last time. s saves it, and u undoes it.")
  }
}

// Returns whether it succeeded.
pub fn App.save(edit self) -> Bool {
  claim @history == old @history
  claim if result { storage.save returned _ }
  claim if result { @saved == @history.current } else { @saved is none }
  claim @has_unsaved_changes() == not result

  @mode = :browsing
  news = write_to_folder(@work()) catch e {
    @saved = none
    @warn("Not saved: {e}")
    return false
  }

  @saved = @history.current
  offcuts = @plan().all_offcuts().size.with_noun("offcut", "offcuts")
  cut_list = "{Home.path().display()}/{File.cut_list.file_name()}"
  saved = "Saved, with {offcuts} added to stock. Print {cut_list}"
  @say(if news is some(moved) { "{moved} {saved}" } else { saved })
  true
}

// Returns any news of the folder.
fn write_to_folder(work: Work) -> Text? {
  home.secure()
  storage.save(Home.path(), work)
  Home.note_saved()
  Home.take_news()
}

// Whether ending the program now would lose work.
pub fn App.needs_saving(self) -> Bool { @has_unsaved_changes() or home.is_job_lost() }

pub fn App.ask_before_quitting(edit self) { @mode = :quitting }

// Keeps any unsaved work for the next time that the job is opened.
pub fn App.keep_unsaved(self) {
  claim if succeeds and @has_unsaved_changes() { storage.keep_unsaved returned _ }

  if not @needs_saving() { return }
  home.secure()
  storage.keep_unsaved(Home.path(), @work())
}

// Returns whether the program can now end without losing work.
pub fn App.interrupt(edit self) -> Bool {
  claim @history == old @history
  claim if result and @has_unsaved_changes() { storage.keep_unsaved returned _ }

  // A dialog or a carried panel would hide the warning.
  @mode = :browsing
  @keep_unsaved() catch e {
    @warn("Not saved: {e}")
    return false
  }

  true
}
