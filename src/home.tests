// The whole program, while its folder is locked, moved, deleted or taken by another job.
import tasks
import server/scenarios { HostProcess, main_host, read_file, run_command, write_file }
import ./machine {
  DiskChanges, Leaving, add_shelf, delete, enter_a_job, enter_two_materials, fail_disk_after,
  file_names, files_in, interrupt, is_folder, job_file, pin_door, press, quit, rename, reopened,
  screen, start, start_saved_job, with_machine,
}

const taken = "Another job has taken kitchen, so this one is now in kitchen-2."

type Newcomer = nobody | empty_folder | saved_job | set_aside_job | open_job
type Intruder = other_job | my_backup | junk | empty_file | others_unsaved_work
type Happening = add_part | save | failing_save(after: DiskChanges) | rewrite | intrusion(Intruder)

fn Newcomer.take_kitchen(self) {
  match self {
    :nobody => {}
    :empty_folder => expect run_command("kitchen", program: "mkdir").exit_code == 0
    :saved_job => quit(start("kitchen --metric"), "sq")
    :set_aside_job => {
      interrupt(start("kitchen --metric"), "aShelf\t600\t300\r")
      expect read_file("kitchen/unsaved.json") is not none
    }
    :open_job => _ = start("kitchen")
  }
}

fn another_job() -> Text {
  quit(start("other --metric"), "sq")
  job_file("other")
}

// Puts a new file in place of the old, as a sync or a restore does.
fn replace_file(path: Str, contents: Str) {
  write_file("incoming", contents)
  rename("incoming", path)
}

// Saves on a disk that fails after this many changes, and again if that failed.
fn save_despite_failure(planner: HostProcess, after: Int) {
  fail_disk_after(after)
  planner.type_text("s")
  _ = tasks.sleep(100ms)
  fail_disk_after(none)
  if screen(planner).contains("Not saved") { press(planner, "s", "Saved") }
}

fn has_saved_pin(folder: Str) -> Bool {
  read_file("{folder}/job.json") is some(job)
    and job.contains(`"is_pinned": true`)
    and read_file("{folder}/cut-list.txt") is some(list)
    and list.contains("*A1")
}

// The folder that the message at the foot says was saved to.
fn saved_folder(planner: HostProcess) -> Text {
  (before, some(_)) = screen(planner).cut_text("/cut-list.txt") else panic("it wasn't saved")
  before.words().last() else panic("it has a name")
}

// Every file on the machine that isn't in this folder, with its contents.
fn files_outside(folder: Str) -> Map<Text, List<u8>> {
  var files = main_host().edit_disk(disk => copy disk.files)
  files.retain((path, _) => not path.starts_with("{folder}/"))
  files
}

test "a job can be open in only one window at a time" with scenarios {
  with_machine(() => {
    first = start("kitchen")
    expect run_command("kitchen").stderr.contains("already open")
    press(first, enter_a_job + "s", "Saved")
    quit(first, "q")
  })
}

test "a save makes a folder that was moved again, and leaves the moved one alone" with scenarios {
  with_machine(() => {
    first = start_saved_job()
    pin_door(first)
    rename("kitchen", "old")
    moved = files_in("old")
    press(first, "s", "Made the folder kitchen again")
    expect has_saved_pin("kitchen") and files_in("old") == moved
    expect run_command("kitchen").stderr.contains("already open")
    quit(start("old"), "q")
    quit(first, "q")
  })
}

test "work that's interrupted after its folder was deleted is there next time" with scenarios {
  with_machine(() => {
    first = start_saved_job()
    pin_door(first)
    delete("kitchen")
    each(Leaving.ctrl_c, Leaving.hang_up).leave(first)

    second = start("kitchen")
    expect screen(second).contains("◆A1") and screen(second).contains("unsaved work from last time")
    quit(second, "qn")
  })
}

test "a job's missing folders are made, and if just its job.json is deleted, it's saved there again"
    with scenarios {
  with_machine(() => {
    hall = "shop/2027/hall"
    mine = start(hall)
    press(mine, "aSide\t30\t20\rs", "Saved")
    delete("{hall}/job.json")
    press(mine, "q", "Save before you quit?")
    quit(mine, "y")
    expect job_file(hall).contains("Side") and read_file("{hall}/cut-list.txt") is not none
    expect not is_folder("{hall}-2")
  })
}

test "a save goes to a folder of its own if another job has taken the name" with scenarios {
  with_machine(() => {
    first = start_saved_job(each("kitchen", "kitchen/"))
    pin_door(first)
    rename("kitchen", "old")
    second = start("kitchen --demo")
    press(second, "s", "Saved")
    if each(true, false) { quit(second, "q") }
    theirs = files_in("kitchen")

    press(first, "s", taken)
    expect has_saved_pin("kitchen-2")
    press(first, "p", "is unpinned")
    press(first, "s", "Print kitchen-2/cut-list.txt")
    expect not has_saved_pin("kitchen-2") and not is_folder("kitchen-3")
    quit(first, "q")
    expect files_in("kitchen") == theirs
  })
}

test "whatever happens to its folder, and however I leave, my work is kept and no other is touched"
    with scenarios {
  set_time_limit(120s)
  with_machine(() => {
    (is_deleted, was_pin_saved) = (each(true, false), each(true, false))
    (newcomer, leaving) = (each(Newcomer.all), each(Leaving.all))
    mine = start_saved_job()
    pin_door(mine)
    if was_pin_saved { press(mine, "s", "Saved") }
    if is_deleted { delete("kitchen") } else { rename("kitchen", "kitchen-2") }
    newcomer.take_kitchen()
    (theirs, moved) = (files_in("kitchen"), files_in("kitchen-2"))

    is_only_on_screen = is_deleted or not was_pin_saved
    if leaving is :quit_and_save | :quit_and_discard and not is_only_on_screen {
      quit(mine, "q")  // There's nothing to ask about.
    } else {
      leaving.leave(mine)
    }

    is_taken = newcomer is :saved_job | :set_aside_job | :open_job
    if is_taken {
      expect is_folder("kitchen") and files_in("kitchen") == theirs
    }

    if not is_deleted { expect files_in("kitchen-2") == moved }

    new_folder = if not is_taken {
      "kitchen"
    } else if is_deleted {
      "kitchen-2"
    } else {
      "kitchen-3"
    }

    if leaving is :quit_and_discard or not (is_only_on_screen or leaving is :save_and_quit) {
      expect is_folder(new_folder) == (newcomer is :empty_folder)
      return
    }

    if is_taken { expect mine.stderr().contains("now in {new_folder}") }
    expect screen(start(new_folder)).contains("◆A1")
  })
}

test "a job that's copied over mine is left alone, and mine goes to the next folder"
    with scenarios {
  with_machine(() => {
    mine = start_saved_job(is_reopened: true)
    write_file("kitchen/job.json", another_job())
    theirs = files_in("kitchen")
    match each(0..3) {
      0 => {
        press(mine, "s", taken)
        quit(mine, "q")
        expect read_file("kitchen-2/job.json") is not none
      }
      1 => {
        interrupt(mine, "")
        expect mine.stderr().contains(taken) and read_file("kitchen-2/unsaved.json") is not none
      }
      else => {
        press(mine, "q", "Save before you quit?")
        quit(mine, "y")
      }
    }

    expect files_in("kitchen") == theirs and reopened("kitchen-2").contains("Door")
  })
}

test "a job file that's rewritten with the same contents is still mine" with scenarios {
  with_machine(() => {
    mine = start_saved_job(is_reopened: true)
    replace_file("kitchen/job.json", job_file("kitchen"))
    for name in ["Shelf", "Rail"] {
      press(mine, "a{name}\t20\t10\r", name)
      press(mine, "s", "Print kitchen/cut-list.txt")
      expect job_file("kitchen").contains(name)
    }

    quit(mine, "q")
    expect not is_folder("kitchen-2")
  })
}

test "a save that fails partway, and is tried again, goes to the same folder" with scenarios {
  with_machine(() => {
    mine = start_saved_job(is_reopened: true)
    press(mine, add_shelf, "Shelf")
    save_despite_failure(mine, each(0..16))
    expect job_file("kitchen").contains("Shelf") and not is_folder("kitchen-2")
  })
}

test "whatever is put in my folder, and when, it's never changed, and only then does my job move" (
  happenings: [Happening; 6],
  leaving: Leaving,
) with scenarios {
  set_time_limit(120s)
  with_machine(() => {
    other = another_job()
    mine = start_saved_job(is_reopened: true)
    backup = job_file("kitchen")
    press(mine, add_shelf + "s", "Saved")
    var folder = "kitchen", theirs = Map<Text, List<Text?>>()
    for happening in happenings {
      match happening {
        :add_part => press(mine, add_shelf, "unsaved")
        :rewrite => replace_file("{folder}/job.json", job_file(folder))
        :intrusion(intruder) => {
          match intruder {
            :other_job => replace_file("{folder}/job.json", other)
            :my_backup => replace_file("{folder}/job.json", backup)
            :junk => write_file("{folder}/job.json", "shopping list")
            :empty_file => write_file("{folder}/job.json", "")
            :others_unsaved_work => replace_file("{folder}/unsaved.json", other)
          }

          theirs[folder] = files_in(folder)
        }
        :save | :failing_save(_) => {
          save_despite_failure(mine, if happening is :failing_save(after) { after } else { 1000 })
          is_taken = theirs.has(folder)
          expect screen(mine).contains("Another job has taken {folder},") == is_taken
          expect (saved_folder(mine) != folder) == is_taken
          folder = saved_folder(mine)
          expect job_file(folder).contains("Shelf")
        }
      }
    }

    leaving.leave(mine)
    for name, files in theirs { expect files_in(name) == files }
  })
}

test "a job gets another's materials, and however I leave, no file outside its folder changes"
    with scenarios {
  set_time_limit(120s)
  with_machine(() => {
    first = start("kitchen")
    press(first, enter_two_materials + "sp", "is pinned")
    Leaving.ctrl_c.leave(first)
    for name in file_names { write_file(name, "mine") }
    others = files_outside("shelves")
    expect file_names.all(name => others.has("kitchen/{name}"))

    next = start("shelves --stock-from kitchen")
    press(next, "aShelf\t20\t10\t\t\t1/4 birch\r1", "A1 Shelf: Ply offcut #1")
    expect screen(next).lines()[1].contains(", 1/4 birch")
    each(Leaving.all).leave(next)
    expect files_outside("shelves") == others
  })
}

test "a job whose job.json is a link to another folder still opens" with scenarios {
  with_machine(() => {
    quit(start_saved_job("other"), "q")
    expect run_command("kitchen", program: "mkdir").exit_code == 0
    expect run_command("../other/job.json kitchen/job.json", program: "ln").exit_code == 0
    expect reopened("kitchen").contains("Door")
  })
}

test "a link in my job's folder doesn't lead a write out of it, or cost me my work" with scenarios {
  set_time_limit(120s)
  with_machine(() => {
    mine = start_saved_job()
    pin_door(mine)
    quit(start("other --metric"), "sq")
    (link, target) = ("kitchen/{each(file_names)}", each("../other/job.json", "../other/missing"))
    delete(link)
    expect run_command("{target} {link}", program: "ln").exit_code == 0
    others = files_outside("kitchen")

    each(Leaving.save_and_quit, Leaving.ctrl_c).leave(mine)

    // With that link, job.json has another job, which takes the folder.
    is_taken = link == "kitchen/job.json" and target == "../other/job.json"
    var outside = files_outside("kitchen")
    if is_taken {
      outside.retain((path, _) => not path.starts_with("kitchen-2/"))
    }

    expect outside == others
    expect screen(start(if is_taken { "kitchen-2" } else { "kitchen" })).contains("◆A1")
  })
}
