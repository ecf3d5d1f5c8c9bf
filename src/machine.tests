// Helpers for the tests that run the real main on a simulated machine. Those tests are in
// main.tests, leaving.tests, keyboard.tests and home.tests.
import file_details
import io
import extra/tui
import server/scenarios {
  HostProcess, becomes_true, main_host, read_file, run_command, start_command,
}
import ./main { run_main }

pub const ctrl_c = "\x03"
pub const enter_a_job = "2aOak\t96\t48\t2\r1aDoor\t60\t48\r"
pub const add_shelf = "aShelf\t20\t10\r"

pub const enter_two_materials = "2aPly\t96\t48\t2\t\t3/4 maple\raPly\t96\t48\t2\t\t\x151/4 birch\r"
  + "1aSide\t30\t20\t2\t\t3/4 maple\raBack\t30\t20\t\t\t\x15 1/4  Birch\r"

// A repack of one pinned door leaves nothing to show that it ran, but this key does.
pub const delete_part = "d"

pub const file_names: List<Text> = ["job.json", "cut-list.txt", "unsaved.json"]

pub type DiskChanges = Int where 0 <= it <= 20

pub type Leaving =
  | save_and_quit
  | quit_and_save
  | quit_and_discard
  | ctrl_c
  | term
  | hang_up
  | end_of_input

pub fn with_machine(scene: fn()) {
  scenarios.run(
    run_main,
    autostart: false,
    other_programs: name => file_tool(name) catch _ { 1 },
    scene,
  )
}

// What the user might run in another window.
fn file_tool(name: Str) -> u8 {
  arguments = Env.args()
  match name {
    "mv" => io.rename("{arguments[0]}", "{arguments[1]}")
    "rm" => io.remove_tree("{arguments[0]}")
    "mkdir" => io.make_folders("{arguments[0]}")
    "ln" => file_details.make_symlink("{arguments[0]}", "{arguments[1]}")
    else => return 127
  }

  0
}

pub fn screen(planner: HostProcess) -> Text {
  var pane = tui.Pane.new(80, 24, 0)
  _ = pane.push(planner.terminal_output().bytes)
  pane.frame(0).text()
}

// Types the keys, and waits for the screen to show the text.
pub fn press(planner: HostProcess, keys: Str, expected: Str) {
  planner.type_text(keys)
  expect becomes_true(2s, () => screen(planner).contains(expected))
}

pub fn start(arguments: Str) -> HostProcess {
  planner = start_command(arguments, has_terminal: true)
  expect becomes_true(2s, () => screen(planner).contains("1 Parts"))
  planner
}

// A window on a saved job with one door. Unless it's reopened, it's the window that saved it.
pub fn start_saved_job(folder: Str = "kitchen", is_reopened: Bool = false) -> HostProcess {
  first = start(folder)
  press(first, enter_a_job + "s", "Saved")
  if not is_reopened { return first }
  quit(first, "q")
  start(folder)
}

pub fn pin_door(planner: HostProcess) { press(planner, "p", "is pinned") }

pub fn quit(planner: HostProcess, keys: Str) {
  planner.type_text(keys)
  expect planner.wait_for_exit(2s) == 0
}

pub fn interrupt(planner: HostProcess, keys: Str) {
  planner.type_text(keys + ctrl_c)
  expect planner.wait_for_exit(2s) == 130
}

// The program may stay open, as it does if Ctrl-C can't keep the work.
pub fn Leaving.begin(self, planner: HostProcess) {
  match self {
    :save_and_quit => planner.type_text("sq")
    :quit_and_save => planner.type_text("qy")
    :quit_and_discard => planner.type_text("qn")
    :ctrl_c => planner.type_text(ctrl_c)
    :term => planner.signal(:term)
    :hang_up => planner.signal(:hup)
    :end_of_input => planner.close_input()
  }
}

pub fn Leaving.leave(self, planner: HostProcess) {
  @begin(planner)
  expect planner.wait_for_exit(10s) is not none
}

// The screen that the job opens with.
pub fn reopened(folder: Str) -> Text {
  planner = start(folder)
  shown = screen(planner)
  planner.signal(:kill)
  expect planner.wait_for_exit(2s) is not none
  shown
}

pub fn rename(from: Str, to: Str) {
  expect run_command("{from} {to}", program: "mv").exit_code == 0
}

pub fn delete(folder: Str) { expect run_command(folder, program: "rm").exit_code == 0 }
pub fn is_folder(name: Str) -> Bool { main_host().edit_disk(disk => disk.is_folder(name)) }
pub fn files_in(folder: Str) -> List<Text?> { file_names.map(name => read_file("{folder}/{name}")) }
pub fn job_file(folder: Str) -> Text { read_file("{folder}/job.json") else panic("it was saved") }

pub fn set_disk_full(is_full: Bool) {
  main_host().edit_disk(disk => {
    disk.free_bytes = if is_full { 0 } else { 1_000_000_000 }
  })
}

// The disk makes this many more changes, and fails the next. With none, it works again.
pub fn fail_disk_after(count: Int?) {
  main_host().edit_disk(disk => {
    disk.failing_changes = if count is some(after) { [after] } else { [] }
  })
}
