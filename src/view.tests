// The view as a whole, and what has to hold whatever is typed. Each part of it has its own tests
// beside it, and tester.tests has their helpers.
import system { FakeDisk }
import ./any_plan { AnyJob, AnyPlan }
import ./home { Home }
import ./reasons
import ./storage { Work }
import ./tester { Tester, escape, right, start, start_empty, up }

with Fs, Disk, FileInfo, FileControl = FakeDisk.new(), Home = home.Place.new("job")

// Things that a user might do, in any order, whatever is on the screen.
table Action    | keys: Str {
  next_part     | "\x1b[B"
  next_panel    | "\x1b[C"
  previous      | "\x1b[A"
  pick_up       | "m"
  slide_right   | "mL\r"
  slide_down    | "mJ\x1b[B\r"
  nudge_and_pin | "m\x1b[C\x1b[Bp"
  to_next_sheet | "m]\r"
  turn          | "t"
  pin           | "p"
  repack        | "r"
  undo          | "u"
  redo          | "U"
  add           | "aNew\t25\t13 1/8\t2\r"
  resize        | "e\t\x1533\r"
  fewer         | "e\t\t\t\x151\r"
  to_oak        | "e\t\t\t\t\t\x15Oak\r"
  next_material | "e\t\t\t\t\t\x1b[B\r"
  wider_blade   | "o\t\x152\r"
  wider_trim    | "o\t\t\t\t\x153\r"
  no_trim       | "o\t\t\t\t\x150\r"
  delete        | "d"
  accept        | "\r"
  cancel        | "\x1b"
  next_sheet    | "]"
  zoom          | "z"
  parts         | "1"
  stock         | "2"
  attempts      | "3"
  cuts          | "4"
  materials     | "5"
}

type Columns = Int where 1 <= it <= 140
type Rows = Int where 1 <= it <= 50
type Few = Int where 0 <= it <= 3

type Doing =
  | any_action(Action)
  | pin_and_repack
  | use_attempt(rows_up: Few)
  | delete_attempt(rows_up: Few)
  | undo(Few)
  | redo(Few)
  | save

// Undo as the user sees it: all that they've had, in order, and which of those they have now.
type Timeline { works: List<Work>, now: Size = 0, saved: Work }

// Presses the keys one at a time, and compares the program with the timeline after each.
fn Timeline.follow(edit self, edit tester: Tester, keys: Str) {
  for key in single_keys(keys) {
    command = if tester.app.mode is :browsing { key[..] } else { "" }
    _ = tester.press(key)
    work = tester.app.work()
    match command {
      "u" => if @now > 0 { @now -= 1 }
      "U" => if @now + 1 < @works.size { @now += 1 }
      "s" => @saved = @works[@now]
      else => if work != @works[@now] {
        @now += 1
        @works = @works[..@now] + [copy work]
      }
    }

    expect work == @works[@now]
    expect tester.app.shortfalls() == reasons.shortfalls(work.plan)
    expect tester.app.purchases() == shopping.purchases(work.plan, tester.app.shortfalls())
    expect tester.app.has_unsaved_changes() == (work != @saved)
  }
}

// An arrow is three bytes, and any other key that an Action sends is one.
fn single_keys(keys: Str) -> List<Text> {
  var singles = List<Text>(), at = 0
  while at < keys.size {
    size = if keys[at..].starts_with("\x1b[") { 3 } else { 1 }
    singles.push(keys[at..at + size])
    at += size
  }

  singles
}

test "an empty job has nothing to pack, redo, cut or draw" {
  var tester = start_empty()
  expect tester.press("r").contains("There are no parts to pack.")
  expect tester.press("U").contains("There's nothing to redo.")
  cuts = tester.press("4")
  expect cuts.contains("There's nothing to cut yet.")
    and cuts.contains("Nothing is on a sheet yet.")
}

test "whatever is typed, repacking keeps the pins, nothing goes missing and undo goes all the way back" (
  drawn: AnyJob,
  actions: List<Action>,
  size: (Columns, Rows),
) {
  set_time_limit(120s)
  var tester = start(drawn.job(), size)
  first = tester.app.work()
  for action in actions.first_items(30) {
    before = copy tester.app.plan()
    was_browsing = tester.app.mode is :browsing
    _ = tester.press(action.keys)

    plan = tester.app.plan()
    if action is :repack and was_browsing { expect plan.pinned_sheets() == before.pinned_sheets() }
    explained = tester.app.shortfalls().sum(shortfall => shortfall.panels.size)
    expect layout.placed_panels(plan.sheets).size + explained
      == plan.job.parts.sum(row => row.quantity)
  }

  _ = tester.press(escape)
  _ = tester.press("u".repeat(100))
  expect tester.app.work() == first and not tester.app.has_unsaved_changes()
}

test "undo and redo go back and forth through exactly what there was, attempts included" (
  drawn: AnyPlan,
  doings: [Doing; 10],
) {
  set_time_limit(120s)
  home.open()
  first = Work { plan: drawn.plan() }
  var tester = Tester.new(first, effort: 1000)
  var timeline = Timeline { works: [first], saved: first }

  // There are soon several attempts, since each has other pins.
  for doing in [Doing.pin_and_repack, :pin_and_repack] + doings[..] {
    match doing {
      :any_action(action) => timeline.follow(edit tester, action.keys)
      :pin_and_repack => timeline.follow(edit tester, "{escape}1{right}pr")
      :use_attempt(rows_up) => {
        timeline.follow(edit tester, "{escape}3{up.repeat(rows_up)}")
        (listed, chosen) = (tester.app.attempts(), tester.app.shown())
        timeline.follow(edit tester, "\r")
        expect tester.app.plan() == chosen.plan.value and tester.app.attempts() == listed
      }
      :delete_attempt(rows_up) => {
        timeline.follow(edit tester, "{escape}3{up.repeat(rows_up)}")
        (listed, chosen) = (tester.app.attempts(), tester.app.shown())
        in_use = copy tester.app.plan()
        timeline.follow(edit tester, "d")
        expect tester.app.plan() == in_use
        expect tester.app.attempts()
          == listed.filter(each => each != chosen or each.plan.value == in_use)
      }
      :undo(count) => timeline.follow(edit tester, escape + "u".repeat(count))
      :redo(count) => timeline.follow(edit tester, escape + "U".repeat(count))
      :save => {
        timeline.follow(edit tester, escape + "s")
        expect storage.load("job") == tester.app.work()
      }
    }
  }

  count = timeline.works.size
  timeline.follow(edit tester, escape + "u".repeat(count) + "U".repeat(count))
}
