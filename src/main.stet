// plywood [JOB] [--stock-from EARLIER | --metric | --demo]
//
// Opens a job's folder, and shows the planner until the user quits.
import cli
import io
import screen_io { ScreenIo }
import system
import tasks
import terminal
import extra/term_ui as ui
import extra/tui
import ./app { App, Ending }
import ./fill
import ./home { Home }
import ./job { Job, default_settings }
import ./keyboard { Keyboard, Typed }
import ./repack
import ./sample
import ./storage { File, Unreadable, Work }
import ./view

// Lays out cabinet parts on sheet stock. JOB is the folder that the job is saved in, which is
// plywood-job unless you name another. Press ? inside for the keys.
data Options {
  job: cli.File?,
  stock_from: cli.File?,  // start a new job with the stock and offcuts that this one left
  metric: Bool,           // start a new job in millimeters
  demo: Bool,             // start a new job with two sample cabinets
}

Options is cli.Cli { job as "JOB", stock_from as "--stock-from EARLIER" }

// Only these change any file, so taking stock from another job just reads it. `hold` makes the
// job's folder, and `tidy` removes it if it's empty.
claim never uses files except [
  files.read,
  storage.save,
  storage.keep_unsaved,
  storage.drop_unsaved,
  home.hold,
  home.tidy,
]

// Those in storage are only ever given a folder that Home has named as the job's own.
claim before storage.save(folder, _) { home.Place.path returned folder }
claim before storage.keep_unsaved(folder, _) { home.Place.path returned folder }
claim before storage.drop_unsaved(folder) { home.Place.path returned folder }

type Failure { message: Text }

// A signal such as SIGTERM has to wait for the key in hand, which may be a long repack. Any unsaved
// work would be lost if this time ran out, so it's longer than any key takes.
const time_to_stop = 24h

fn Options.start_count(self) -> Int {
  [@stock_from is not none, @metric, @demo].count(is_given => is_given)
}

fn new_job(options: Options) -> Job {
  if options.stock_from is some(earlier) {
    return storage.job_after(earlier.path())
      else fail Failure { message: "there's no saved job in {earlier.text()}" }
  }

  if options.demo { return sample.cabinets() }
  Job { settings: default_settings(if options.metric { :millimeters } else { :inches }) }
}

fn open(folder: Path, options: Options) -> App {
  saved = storage.load(folder)
  if saved is not none and options.start_count() > 0 {
    fail Failure {
      message: "{folder.display()} already has a job: leave out the option, or name a new folder",
    }
  }

  var app =
    App.new(saved else Work { plan: fill.complete(new_job(options), []) }, repack.full_effort)
  if storage.load_unsaved(folder) is some(unsaved) { app.recover(unsaved) }
  app
}

fn run_view(edit app: App, screen: terminal.Screen) {
  options = ui.Options { uses_mouse: false, uses_alt: false }
  with ScreenIo = screen.io(), Typed = keyboard.TypeAhead.new() {
    with ScreenIo = Keyboard {} {
      // `app.ending` says why it returned.
      _ = ui.run(edit app, options, (edit draft, edit provider) => with ui.View = edit provider {
        // After a signal, the keys that were typed ahead are dropped.
        ui.intercept_keys(_ => not tasks.yield_now())
        ui.intercept_keys(event => takes_key(edit draft, event))
        view.show(edit draft, (edit repacked) => stop_at_ctrl_c(edit repacked, screen))
      })
    }
  }
}

// Ctrl-C is handled while the view is running, so that it can stay open if the work can't be kept.
fn takes_key(edit app: App, event: tui.Event) -> Bool {
  if not keyboard.is_ctrl_c(event) { return Typed.is_skipping() }
  Typed.reach_ctrl_c()
  if app.interrupt() { view.end(edit app, :set_aside) }
  true
}

// If Ctrl-C has been typed, acts on it now, without the keys that are waiting before it.
fn stop_at_ctrl_c(edit app: App, screen: terminal.Screen) {
  with ScreenIo = screen.io() {
    if not keyboard.is_ctrl_c_waiting() { return }
  }

  if app.interrupt() { view.end(edit app, :set_aside) } else { Typed.skip_to_ctrl_c() }
}

// Takes over the terminal, runs the view until it ends, and then puts the terminal back.
fn run_on_screen(edit app: App) {
  (_, received) = terminal.full_screen(time_to_stop, screen => run_view(edit app, screen)) catch e {
    fail Failure { message: "can't use the terminal: {e}" }
  }

  // If a signal stopped the program, it exits by that signal once main has returned.
  if received is some(signal) { Signals.exit_with_signal(signal) }
}

fn work_on_job(options: Options) -> Ending {
  folder = Home.path()
  home.open() catch io.Error { reason: :busy, .. } {
    fail Failure { message: "{folder.display()} is already open in another window" }
  }

  var app = open(folder, options)
  run_on_screen(edit app)
  settle_unsaved_work(app, folder)
  app.ending
}

fn settle_unsaved_work(app: App, opened_as: Path) {
  // A signal or a closed terminal ends the program, whether or not the work can be kept.
  if app.ending is :cut_off {
    app.keep_unsaved() catch e {
      fail Failure { message: "{e.unquoted()}, so your unsaved changes are lost" }
    }
  }

  if not home.is_mine() { return }
  if app.ending is :discarded { storage.drop_unsaved(Home.path()) }
  say_where_work_is(opened_as)
}

// A write on the way out leaves no time to read a message on the screen.
fn say_where_work_is(opened_as: Path) {
  folder = Home.path()
  is_set_aside = File.unsaved.exists(folder)
  if not is_set_aside and not File.job.exists(folder) { return }
  if Home.take_news() is some(moved) {
    io.print_error("plywood: {moved}")
  } else if folder.display() != opened_as.display() {
    io.print_error("plywood: this job is now in {folder.display()}")
  }

  if is_set_aside {
    io.print_error("plywood: your unsaved work will be there when you open this job again")
  }
}

fn main() -> u8 {
  options = cli.read<Options>("plywood") catch e { return cli.report(e) }
  if options.start_count() > 1 {
    return cli.report(cli.invalid("plywood", "give only one of --stock-from, --metric and --demo"))
  }

  folder: Path = if options.job is some(named) { named.path() } else { "plywood-job" }
  run(folder, options) catch e {
    message = match e {
      Failure(failure) => failure.message
      Unreadable(unreadable) => unreadable.message
      io.Error(reason) => reason.unquoted()
    }

    io.report(1, "plywood: {system.unquoted_line(message)}")
  }
}

fn run(folder: Path, options: Options) -> u8 {
  with Home = home.Place.new(home.name_of(folder)) {
    ending = work_on_job(options) catch e {
      // The first failure may say that work is lost, so another mustn't take its place.
      home.tidy() catch _ {}
      fail e
    }

    home.tidy()
    ending.exit_code
  }
}
