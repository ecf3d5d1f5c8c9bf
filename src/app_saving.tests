// Saves that fail, and what then counts as saved.
import io
import system { FakeDisk }
import ./cut_list
import ./fill
import ./sample
import ./tester { start, three_doors }

with Fs, Disk, FileInfo, FileControl = FakeDisk.new(), Home = home.Place.new("job")

type DiskChanges = Int where 0 <= it <= 16
type Chore = pin | undo | redo | save | failing_save(after: DiskChanges)

test "a save that fails says so, and doesn't quit" {
  home.open()
  var tester = start(three_doors())
  Fs.free_bytes = 0
  screen = tester.press("pqy")
  expect screen.contains("Not saved")
    and screen.contains("unsaved")
    and not tester.session.has_quit()
}

test "after a save that fails halfway, undoing the change still leaves something to save" {
  home.open()

  // A long name widens every row of the printed parts, so the cut list is the larger file.
  var job = sample.cabinets()
  job.parts[1].name = "Door".repeat(100)
  var tester = start(job)
  storage.save("job", tester.app.work())
  _ = tester.press("d")

  // There's room for the job, but not for its cut list.
  Fs.free_bytes = storage.encode(tester.app.work()).size
  Fs.max_file_size = Fs.free_bytes
  expect tester.press("s").contains("Not saved") and storage.load("job") == tester.app.work()
  expect tester.press("uq").contains("Save before you quit?")
}

test "whatever fails in a save, work that counts as saved is in the folder, with its cut list" (
  chores: [Chore; 8],
) {
  home.open()
  var app = App.new(Work { plan: fill.complete(three_doors(), []) }, 0)
  expect app.save()
  for chore in chores {
    match chore {
      :pin => app.toggle_pin()
      :undo => app.undo()
      :redo => app.redo()
      :save => expect app.save() and not app.has_unsaved_changes()
      :failing_save(after) => {
        Fs.failing_changes = [after]
        _ = app.save()
        Fs.failing_changes = []
      }
    }

    if not app.has_unsaved_changes() {
      expect storage.load("job") == app.work()
      expect io.read_text("job/cut-list.txt") == cut_list.write(app.plan())
    }
  }
}
