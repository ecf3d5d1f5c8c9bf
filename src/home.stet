// Which folder the open job is kept in. It's locked, since with two windows on one job the later
// save would wipe out the earlier. But it can still be moved or deleted, and another job can take
// its name or be copied into it. So the program asks `is_mine` before it changes the folder, and
// `is_job_lost` before it ends.
import io
import system
import ./storage { File }

// A lock can't be copied, so this isn't part of the App.
pub shared port Home = Place {
  path,
  first_name,
  is_new,
  standing,
  start_in,
  move_to,
  note_saved,
  take_news,
}

pub type Place {
  opened_as: Text,
  name: Text,
  held: Held? = none,
  // A job belongs in the folder if it was opened with one, has been saved to, or replaces another.
  expects_job: Bool = false,
  news: Text? = none,  // of a change of folder that the user hasn't yet been told about
}

// `folder` is the one that's locked, wherever it's moved to. The last two fields say how it was
// found.
pub type Held { folder: io.Folder, lock: io.Lock, is_new: Bool, had_job: Bool }

// What has become of the folder that's locked.
pub type Standing =
  | in_place
  | emptied  // its name still leads to it, but the job that belongs there is missing
  | moved    // its name no longer leads to it, but no job is missing
  | deleted  // its name no longer leads to it, and the job is missing too

// Whether the job may be written to `Home.path()`.
pub fn is_mine() -> Bool {
  Home.standing() is :in_place | :emptied and not storage.is_taken(Home.path())
}

// Whether the job that was on the disk has been deleted or replaced, or may have been.
pub fn is_job_lost() -> Bool {
  standing = Home.standing() catch _ { return true }
  match standing {
    :in_place => File.job.is_foreign(Home.path()) catch _ { true }
    :moved => false
    :emptied | :deleted => true
  }
}

// The last name in a path has to be the folder's own, which it isn't in "kitchen/" or ".".
pub fn name_of(folder: Path) -> Text {
  var name = if folder.name() is none { io.real_path(folder) } else { folder.display() }
  while name.size > 1 and name.ends_with("/") { _ = name.pop() }
  name
}

pub fn Place.new(name: Str) -> Place { Place { opened_as: name, name } }

// Each name is the one that the user gave, perhaps with a number after it.
fn path_of(name: Str) -> Path { system.any_path(name) }

fn Place.path(self) -> Path { path_of(@name) }
fn Place.first_name(self) -> Text { @opened_as }
fn Place.is_new(self) -> Bool { @held is some(held) and held.is_new }

fn Place.standing(self) -> Standing fails io.Error {
  held = @held else return :moved
  is_job_missing = @expects_job and not (has_job(held.folder) catch _ { false })
  if io.stat(path_of(@name)) is some(named)
      and held.folder.stat() is some(own)
      and named.is_same_file(own) {
    if is_job_missing { :emptied } else { :in_place }
  } else {
    if is_job_missing { :deleted } else { :moved }
  }
}

fn Place.start_in(edit self, take held: Held) {
  @expects_job = held.had_job
  @held = held
}

fn Place.move_to(edit self, name: Str, take held: Held, news: Str) {
  @name = name
  @held = held
  @expects_job = true
  @news = news
}

fn Place.note_saved(edit self) { @expects_job = true }
fn Place.take_news(edit self) -> Text? { @news.take() }

// Whether any job is saved or set aside there.
fn has_job(folder: io.Folder) -> Bool {
  folder.exists(File.job.file_name()) or folder.exists(File.unsaved.file_name())
}

fn hold(name: Str) -> Held {
  path = path_of(name)
  is_new = not io.exists(path)
  io.make_folders(path)
  folder = io.Folder.open_to_edit(path)
  lock = folder.lock(0s)
  had_job = has_job(folder)
  Held { folder, lock, is_new, had_job }
}

// Makes the folder if need be, and locks it. Fails with :busy if another window has it.
pub fn open() { Home.start_in(hold(Home.first_name())) }

// Makes sure that `Home.path()` is this job's own folder. If that takes a new one, the news waits
// in Home until a write succeeds.
pub fn secure() {
  if is_mine() { return }
  name = Home.path().display()
  if try_moving_to(name, "Made the folder {name} again.") { return }

  var number = 2
  loop {
    other = "{Home.first_name()}-{number}"
    news = "Another job has taken {name}, so this one is now in {other}."
    if not io.exists(path_of(other)) and try_moving_to(other, news) { return }
    number += 1
  }
}

// Returns false if another job has the name, or something that can't be a job's folder does.
fn try_moving_to(name: Str, news: Str) -> Bool {
  held = hold(name) catch e {
    is_unusable = e.reason is :busy | :denied | :exists | :not_folder | :missing
    if is_unusable and io.exists(path_of(name)) { return false }
    fail e
  }

  if held.had_job { return false }
  Home.move_to(name, held, news)
  true
}

// A folder that was made here is removed again if nothing was saved in it.
pub fn tidy() {
  if Home.is_new() and Home.standing() is :in_place | :emptied {
    _ = io.remove_folder_if_empty(Home.path())
  }
}
