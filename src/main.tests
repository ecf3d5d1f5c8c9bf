// Starting, opening and saving, with the real main on a simulated machine. machine.tests has the
// helpers.
import sim
import server/scenarios { read_file, run_command, write_file }
import ./machine {
  enter_a_job, enter_two_materials, files_in, is_folder, pin_door, press, quit, screen, start,
  with_machine,
}

// Only this file can name `main`.
pub fn run_main() -> u8 { main() }

// The sample job on the real screen, but with an effort that makes every repack panic.
fn main_with_faulty_repack() -> u8 {
  work = Work { plan: fill.complete(sample.cabinets(), []) }
  var app = App.new(work, repack.full_effort + 1)
  with Home = home.Place.new("kitchen") {
    run_on_screen(edit app) catch _ { return 1 }
    app.ending.exit_code
  }
}

test "a job is saved with its cut list, and the next one starts with its offcut" with scenarios {
  with_machine(() => {
    first = start("kitchen")
    press(first, enter_a_job + "s", "Saved, with 1 offcut added to stock")
    quit(first, "q")
    expect read_file("kitchen/cut-list.txt") is some(list) and list.contains("60 from the left")

    again = start("kitchen")
    press(again, "s", "A Door")
    quit(again, "q")

    next = start("shelves --stock-from kitchen")
    press(next, "2", "Oak offcut     35 7/8 × 48       1    1")
    expect screen(next).contains("96 × 48           1    1") and screen(next).count("Oak") == 3
    quit(next, "q")
  })
}

test "with no folder named, the job is plywood-job, which is kept only if it's saved"
    with scenarios {
  with_machine(() => {
    quit(start(""), "q")
    expect not is_folder("plywood-job")

    again = start("")
    press(
      again,
      "aSide\t30\t20\rs",
      "Saved, with 0 offcuts added to stock. Print plywood-job/cut-list.txt",
    )
    quit(again, "q")
  })
}

test "it refuses to start where it would lose something" with scenarios {
  with_machine(() => {
    quit(start("kitchen --demo"), "sq")
    expect run_command("kitchen --demo").stderr.contains("already has a job")
    expect run_command("new --stock-from nowhere").stderr.contains("no saved job in nowhere")
    expect run_command("new --demo --metric").exit_code == 2
    expect run_command("kitchen").stderr.contains("can't use the terminal")

    write_file("kitchen/job.json", "shopping list")
    refused = run_command("kitchen")
    expect refused.exit_code == 1 and refused.stderr.contains("isn't a saved job")
    expect read_file("kitchen/job.json") == "shopping list"
  })
}

test "a job file with a panel on another material is refused, and left alone" with scenarios {
  with_machine(() => {
    quit(start("kitchen"), enter_two_materials + "sq")
    saved = read_file("kitchen/job.json") else panic("it was saved")
    (before, some(after)) = saved.cut_text("1/4 birch") else panic("part B is birch")
    write_file("kitchen/job.json", "{before}3/4 maple{after}")
    edited = files_in("kitchen")
    refused = run_command("kitchen")
    expect refused.exit_code == 1 and refused.stderr.contains("a panel lies on another material")
    expect files_in("kitchen") == edited
  })
}

test "the trim is saved and passed on, offcuts lose no more, and a panel in it is refused"
    with scenarios {
  with_machine(() => {
    quit(start("kitchen"), "o\t\t\t\t\x151/4\r2aPly\t96\t48\t2\r1aSide\t30\t20\rmLJ\rsq")
    again = start("kitchen")
    press(again, "o", "Edge trim      1/4in")
    quit(again, "\rq")

    next = start("shelves --stock-from kitchen")
    press(next, "o", "Edge trim      1/4in")
    press(next, "\raTop\t65 3/8\t47 1/2\r1", "Ply offcut #1, 0 from the left, 0 from the top")
    quit(next, "sq")
    expect read_file("shelves/cut-list.txt") is some(list) and list.ends_with("""
      It needs no cuts.

      STOCK LEFT, with the grain along each length
      Stock       Size         Qty  Kind
      Ply         96 × 48      1    sheet
      Ply offcut  30 × 27 3/8  1    leftover

      """)

    saved = read_file("kitchen/job.json") else panic("it was saved")
    write_file(
      "kitchen/job.json",
      saved.replace(`"x": 1670050000`, `"x": 0`).replace(`"y": 704850000`, `"y": 0`),
    )
    edited = files_in("kitchen")
    refused = run_command("kitchen")
    expect refused.exit_code == 1 and refused.stderr.contains("a panel lies in a sheet's edge trim")
    expect files_in("kitchen") == edited
  })
}

test "a repack that panics says so, and neither ends the program nor loses the work"
    with scenarios {
  sim.allow_panics(1)
  scenarios.run(main_with_faulty_repack, autostart: false, () => {
    planner = start("")
    pin_door(planner)
    press(planner, "r", "A bug stopped the last change")
    press(planner, "s", "Saved")
    expect read_file("kitchen/cut-list.txt") is some(list) and list.contains("*A1")
    press(planner, "u", "Undone")
    expect not screen(planner).contains("◆A1")
    quit(planner, "Uq")
  })
}
