// What becomes of unsaved work when the whole program is quit or interrupted.
import sim
import tasks
import server/scenarios { HostProcess, read_file, write_file }
import ./machine {
  DiskChanges, Leaving, add_shelf, ctrl_c, delete, delete_part, enter_a_job, fail_disk_after,
  interrupt, pin_door, press, quit, reopened, screen, set_disk_full, start, start_saved_job,
  with_machine,
}

const work_is_kept = "your unsaved work will be there when you open this job again"
const changes_are_lost = "your unsaved changes are lost"

table Occupation | keys: Str {
  browsing       | ""
  moving         | "m"
  typing         | "aDra"
  reading_help   | "?"
  asked_to_save  | "q"
}

type Mishap = no_mishap | folder_deleted | job_replaced
type DiskFault = full | fails_once(after: DiskChanges)
type Deed = add_row | undo | redo | save

data Sitting { deeds: [Deed; 3], leaving: Leaving }

// The rows of stock in each version of a job: on the disk, and in the window's undo history. Unlike
// unplaced parts, they all fit on the screen.
type Versions {
  saved: List<Text> = [],
  set_aside: List<Text>? = none,
  history: List<List<Text>> = [],
  now: Size = 0,
  names: List<Text> = [],
}

fn Versions.open(edit self) -> HostProcess {
  @history = [@saved]
  if @set_aside is some(work) { @history.push_unique(work) }
  @now = @history.size - 1
  planner = start("kitchen")
  planner.type_text("2")
  @expect_shown(planner)
  planner
}

fn Versions.expect_shown(self, planner: HostProcess) {
  _ = tasks.sleep(100ms)
  shown = screen(planner)
  expect @names.filter(name => shown.contains(name)) == @history[@now]
}

fn Versions.save(edit self) { (@saved, @set_aside) = (@history[@now], none) }

fn Versions.do(edit self, planner: HostProcess, deed: Deed) {
  match deed {
    :add_row => {
      name = "Row{@names.size}x"
      planner.type_text("a{name}\t20\t10\r")
      @names.push(name)
      @history = @history[..=@now] + [@history[@now] + [name]]
      @now += 1
    }
    :undo => {
      planner.type_text("u")
      if @now > 0 { @now -= 1 }
    }
    :redo => {
      planner.type_text("U")
      if @now + 1 < @history.size { @now += 1 }
    }
    :save => {
      planner.type_text("s")
      @save()
    }
  }

  @expect_shown(planner)
}

fn Versions.leave(edit self, planner: HostProcess, leaving: Leaving) {
  leaving.leave(planner)
  is_changed = @history[@now] != @saved
  match leaving {
    :save_and_quit => @save()
    :quit_and_save => if is_changed { @save() }
    :quit_and_discard => if is_changed { @set_aside = none }
    :ctrl_c | :term | :hang_up | :end_of_input => if is_changed { @set_aside = @history[@now] }
  }

  expect planner.stderr().contains(work_is_kept) == (@set_aside is not none)
}

test "quitting asks about unsaved changes" with scenarios {
  with_machine(() => {
    discarding = start("kitchen")
    press(discarding, enter_a_job + "q", "Save before you quit?")
    quit(discarding, "n")
    expect read_file("kitchen/job.json") is none

    quit(start("kitchen"), enter_a_job + "qy")
    expect read_file("kitchen/job.json") is not none
  })
}

test "work that's interrupted is there next time, and the saved job is left alone" with scenarios {
  with_machine(() => {
    first = start_saved_job()
    saved = read_file("kitchen/job.json")
    pin_door(first)
    each(Leaving.ctrl_c, Leaving.hang_up).begin(first)
    expect first.wait_for_exit(10s) != 0 and read_file("kitchen/job.json") == saved

    second = start("kitchen")
    expect screen(second).contains("◆A1") and screen(second).contains("unsaved work from last time")
    quit(second, "uq")
    expect read_file("kitchen/unsaved.json") is not none
  })
}

test "recovered work is still there after I undo it and leave" with scenarios {
  with_machine(() => {
    interrupt(start("kitchen"), enter_a_job + each("s", "") + add_shelf)
    second = start("kitchen")
    if each(true, false) { quit(second, "uq") } else { interrupt(second, "u") }
    expect second.stderr().contains(work_is_kept) and reopened("kitchen").contains("Shelf")
  })
}

test "recovered work is dropped when I save without it, or say not to save it" with scenarios {
  with_machine(() => {
    interrupt(start("kitchen"), enter_a_job + "s" + add_shelf)
    second = start("kitchen")
    quit(second, each("usq", "qn"))
    shown = reopened("kitchen")
    expect second.stderr() == "" and shown.contains("Door") and not shown.contains("Shelf")
  })
}

test "whatever I do, work that's set aside stays until I save, say no, or set newer work aside" (
  sittings: [Sitting; 4],
) with scenarios {
  set_time_limit(120s)
  with_machine(() => {
    var versions = Versions {}
    for sitting in sittings {
      planner = versions.open()
      for deed in sitting.deeds { versions.do(planner, deed) }
      versions.leave(planner, sitting.leaving)
    }

    _ = versions.open()
  })
}

test "Ctrl-C stays open with my work and its undo, until the work can be set aside" with scenarios {
  with_machine(() => {
    mine = start_saved_job(is_reopened: true)
    press(mine, add_shelf, "unsaved")
    set_disk_full(true)
    for _ in 0..2 {
      press(mine, ctrl_c, "Not saved: ")
      expect mine.wait_for_exit(1s) is none and screen(mine).contains("Shelf")
    }

    press(mine, "u", "Undone")
    expect not screen(mine).contains("Shelf")
    press(mine, "U", "Shelf")

    set_disk_full(false)
    interrupt(mine, "")
    expect mine.stderr().contains(work_is_kept) and reopened("kitchen").contains("Shelf")
  })
}

test "a Ctrl-C that can't keep the work puts back the panel that I'm carrying" with scenarios {
  with_machine(() => {
    mine = start("kitchen")
    press(mine, "2a\t96\t48\r1a\t30\t20\r2", "Plywood (sheet): this job uses 1 of 1.")
    press(mine, "1mL", "Moving A1: Plywood #1, 66 from the left")
    set_disk_full(true)
    press(mine, ctrl_c, "Not saved")
    expect mine.wait_for_exit(1s) is none and not screen(mine).contains("Moving")
    press(mine, "1", "A1 Part: Plywood #1, 0 from the left, 0 from the top")
  })
}

test "after Ctrl-C on a full disk, I can still leave without saving" with scenarios {
  with_machine(() => {
    mine = start_saved_job(is_reopened: true)
    press(mine, add_shelf, "unsaved")
    set_disk_full(true)
    quit(mine, ctrl_c + ctrl_c + "qn")
    expect not reopened("kitchen").contains("Shelf")
  })
}

test "a signal on a full disk ends the program, which says that my changes are lost"
    with scenarios {
  with_machine(() => {
    mine = start_saved_job(is_reopened: true)
    press(mine, add_shelf, "unsaved")
    set_disk_full(true)
    mine.signal(:term)
    expect mine.wait_for_exit(10s) is not none and mine.stderr().contains(changes_are_lost)
    shown = reopened("kitchen")
    expect shown.contains("Door") and not shown.contains("Shelf")
  })
}

test "however I'm interrupted, and whatever fails, my work is kept, or I'm told that it isn't" (
  occupation: Occupation,
  mishap: Mishap,
  is_saved: Bool,
  fault: DiskFault,
) with scenarios {
  set_time_limit(120s)
  (leaving, is_repacking) = sim.one_of([
    (Leaving.ctrl_c, false),
    (Leaving.ctrl_c, true),
    (Leaving.term, false),
    (Leaving.hang_up, false),
    (Leaving.end_of_input, false),
  ])

  with_machine(() => {
    mine = start_saved_job()
    pin_door(mine)
    if is_saved and mishap is not :no_mishap { press(mine, "s", "Saved") }
    match mishap {
      :no_mishap => {}
      :folder_deleted => delete("kitchen")
      :job_replaced => write_file("kitchen/job.json", "shopping list")
    }

    if not is_repacking { mine.type_text(occupation.keys) }
    _ = tasks.sleep(100ms)
    match fault {
      :full => set_disk_full(true)
      :fails_once(after) => fail_disk_after(after)
    }

    if is_repacking { mine.type_text("rr" + delete_part + ctrl_c) } else { leaving.begin(mine) }
    is_open = mine.wait_for_exit(10s) is none
    set_disk_full(false)
    fail_disk_after(none)
    if is_open {
      expect leaving is :ctrl_c and screen(mine).contains("Not saved: ")

      // That Ctrl-C is over, so it doesn't end the next repack.
      if not is_saved { press(mine, "r", "Attempt ") }
      interrupt(mine, "")
    }

    told = mine.stderr()
    if told.contains(changes_are_lost) {
      expect leaving is not :ctrl_c and not told.contains(work_is_kept)
    } else {
      folder = told.cut_text("is now in ").1?.cut('.').0 else "kitchen"
      expect told.contains(work_is_kept) and reopened(folder).contains("◆A1")
    }
  })
}
