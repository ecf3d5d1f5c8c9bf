// What this window last read from each file, or wrote to it. Anything else that's found there is
// someone else's.

// A write isn't undone when a key panics, so this isn't part of the App.
pub shared port Known = Ledger { has, note, note_attempt }

// A write that fails may leave the old contents or the new, so a file can have several.
pub type Ledger { contents: Map<Text, List<List<u8>>> = Map() }

default Known = Ledger {}

fn Ledger.has(self, file: Str, bytes: [u8]) -> Bool {
  @contents.get(file) is some(versions) and versions.any(version => version == bytes)
}

fn Ledger.note(edit self, file: Str, bytes: [u8]) { @contents[file] = [copy bytes] }

fn Ledger.note_attempt(edit self, file: Str, bytes: [u8]) {
  @contents.get_or_insert(file, []).push_unique(copy bytes)
}
