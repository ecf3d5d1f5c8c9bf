// Types into the view with no terminal, and reads its screen. Each part of the view has its tests
// beside it, and this has the helpers that they share.
import extra/term_ui as ui
import ./app { App }
import ./fill
import ./helpers { job_of, part, stock }
import ./job { Job, default_settings }
import ./layout { Placement }
import ./length { Unit }
import ./storage { Work }
import ./view

pub const up = "\x1b[A"
pub const down = "\x1b[B"
pub const right = "\x1b[C"
pub const left = "\x1b[D"
pub const escape = "\x1b"
pub const clear = "\x15"

// From a form's first field to its last.
pub const to_material = "\t\t\t\t\t"

// The keys that take a carried panel to this spot.
pub fn to_spot(x: Size, y: Size) -> Text { "HHHHKKKK" + right.repeat(x) + down.repeat(y) }

pub data Tester { app: App, session: ui.Session }

pub fn Tester.new(work: Work, size: (Int, Int) = (80, 24), effort: Size = 20_000) -> Tester {
  Tester { app: App.new(work, effort), session: ui.Session.new(size) }
}

// Opens the job with its panels wherever there's room.
pub fn start(job: Job, size: (Int, Int) = (80, 24)) -> Tester {
  Tester.new(Work { plan: fill.complete(job, []) }, size)
}

// A job with the default options, and nothing in it.
pub fn start_empty(unit: Unit = :inches, size: (Int, Int) = (80, 24)) -> Tester {
  start(Job { settings: default_settings(unit) }, size)
}

// A new job in inches, with this many 96 × 48 sheets and no parts.
pub fn start_with_sheets(count: Int, size: (Int, Int) = (80, 24)) -> Tester {
  var tester = start_empty(size: size)
  _ = tester.press("2aPly\t96\t48\t{count}\r1")
  tester
}

pub fn three_doors() -> Job { job_of([part(30, 20, 3, :either)], [stock(96, 48, 2)]) }

// Returns the screen after these keys.
pub fn Tester.press(edit self, keys: Str) -> Text {
  @session.send_keys(keys, uses_alt: false)
  @session
    .render((edit provider) => with ui.View = edit provider {
      view.show(edit @app, (edit _app) => {})
    })
    .text()
}

pub fn Tester.selected_placement(self) -> Placement {
  @app.plan().find(@app.selected)?.1 else panic("it's placed")
}

pub fn words_of(screen: Str) -> Text { screen.words().map(word => Text(word)).join(" ") }

// What the screen's list of unplaced parts says, with its rows joined by spaces.
pub fn unplaced_list(screen: Str) -> Text {
  below_title = screen.cut_text("╭ Not placed").1 else return ""
  rows = below_title.cut_text("╰").0.lines().filter(line => line.starts_with("│"))
  rows.map(row => row.trim_prefix("│").cut_text("│").0.trim()).join(" ")
}

// What the list says of each part, after its name.
pub fn listed_reasons(list: Str) -> List<Text> {
  list.split_text(" ×1: ").list()[1..].map(rest => Text(rest))
}

// Names that are hard to fit on the screen.
pub table Name | piece: Str | repeats: Size {
  short        | "Top"      | 1
  words        | "Side "    | 12
  unbroken     | "x"        | 150
  wide         | "棚板"     | 40
  lines        | "a\n\t"    | 30
  endless      | "Long "    | 800
}

pub fn Name.text(self) -> Text { @piece.repeat(@repeats) }

// The sizes of screen on which everything has to be readable.
pub type RoomyColumns = Int where 80 <= it <= 200
pub type RoomyRows = Int where 24 <= it <= 60
