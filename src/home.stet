// Which folder the open job is kept in. It's locked, since with two windows on one job the later
// save would wipe out the earlier. But it can still be moved or deleted, and another job can take
// its name or be copied into it, so every write starts by asking here.
import io
import system
import ./storage

// A lock can't be copied, so this isn't part of the App.
pub shared port Home = Place {
  path,
  first_name,
  is_in_place,
  is_job_deleted,
  note_job,
  is_new,
  move_to,
  note_news,
  take_news,
}

// `news` is of a change of folder that the user hasn't yet been told about.
pub type Place { opened_as: Text, name: Text, held: Held? = none, news: Text? = none }

// `folder` is the one that's locked, wherever it's moved to.
pub type Held { folder: io.Folder, lock: io.Lock, is_new: Bool, had_job: Bool }

// The last name in a path has to be the folder's own, which it isn't in "kitchen/" or ".".
pub fn name_of(folder: Path) -> Text {
  var name = if folder.name() is none { io.real_path(folder) } else { folder.display() }
  while name.size > 1 and name.ends_with("/") { _ = name.pop() }
  name
}

pub fn Place.new(name: Str) -> Place { Place { opened_as: name, name } }

// Each name is the one that the user gave, perhaps with a number after it.
fn path_of(name: Str) -> Path { system.any_path(name) }

fn Place.path(self) -> Path { path_of(@name) }
fn Place.first_name(self) -> Text { @opened_as }
fn Place.is_new(self) -> Bool { @held is some(held) and held.is_new }

// Whether the name still leads to the folder that's locked.
fn Place.is_in_place(self) -> Bool fails io.Error {
  held = @held else return false
  io.stat(path_of(@name)) is some(named)
    and held.folder.stat() is some(own)
    and named.is_same_file(own)
}

// Whether the job that was on the disk has been deleted. A folder that's only moved still has it.
fn Place.is_job_deleted(self) -> Bool {
  held = @held else return false
  held.had_job and not (storage.has_job(held.folder) catch _ { false })
}

fn Place.note_job(edit self) {
  if edit @held is some(held) { held.had_job = true }
}

fn Place.move_to(edit self, name: Str, take held: Held) {
  @name = name
  @held = held
}

fn Place.note_news(edit self, news: Str) { @news = news }
fn Place.take_news(edit self) -> Text? { @news.take() }

fn hold(name: Str) -> Held {
  path = path_of(name)
  is_new = not io.exists(path)
  io.make_folders(path)
  folder = io.Folder.open_to_edit(path)
  lock = folder.lock(0s)
  had_job = storage.has_job(folder)
  Held { folder, lock, is_new, had_job }
}

// Makes the folder if need be, and locks it. Fails with :busy if another window has it.
pub fn open() {
  name = Home.first_name()
  Home.move_to(name, hold(name))
}

// Whether `Home.path()` is still this job's own folder.
pub fn holds() -> Bool { Home.is_in_place() and not storage.is_taken(Home.path()) }

// Whether the job that was on the disk has been deleted or replaced, or may have been.
pub fn has_lost_job() -> Bool {
  Home.is_job_deleted()
    or ((Home.is_in_place() and storage.is_job_replaced(Home.path())) catch _ { true })
}

// Returns false if another job has the name, or something that can't be a job's folder does.
fn try_moving_to(name: Str) -> Bool {
  held = hold(name) catch e {
    is_unusable = e.reason is :busy | :denied | :exists | :not_folder | :missing
    if is_unusable and io.exists(path_of(name)) { return false }
    fail e
  }

  if held.had_job { return false }
  Home.move_to(name, held)
  true
}

// Makes sure that `Home.path()` is this job's own folder. If that takes a new one, the news waits
// in Home until a write succeeds.
pub fn secure() {
  if holds() { return }
  Home.note_news(move_on())

  // The job belongs in the new folder now, so it counts as deleted until it's written there.
  Home.note_job()
}

// Returns what to tell the user.
fn move_on() -> Text {
  name = Home.path().display()
  if try_moving_to(name) { return "Made the folder {name} again." }

  var number = 2
  loop {
    other = "{Home.first_name()}-{number}"
    if not io.exists(path_of(other)) and try_moving_to(other) {
      return "Another job has taken {name}, so this one is now in {other}."
    }

    number += 1
  }
}

// A folder that was made here is removed again if nothing was saved in it.
pub fn tidy() {
  if Home.is_new() and Home.is_in_place() { _ = io.remove_folder_if_empty(Home.path()) }
}
