// Undo and redo. Each version is kept whole, so `T` should be cheap to copy.

pub type History<T> {
  pub readonly past: List<T>,
  pub readonly current: T,
  pub readonly future: List<T>,  // the next to redo is last
}

pub fn History.new<T: Owned>(take first: T) -> History<T> {
  History { past: [], current: first, future: [] }
}

pub fn History.record<T: Owned>(edit self, take next: T) {
  claim identical(@current, old next) and identical(@past, old @past + [old @current])
  claim @future.is_empty()

  @past.push(replace(edit @current, next))
  @future.clear()
}

// Returns false if there's nothing to undo.
pub fn History.undo<T: Owned>(edit self) -> Bool {
  claim result == (old @past.size > 0)
  claim if result {
    identical(@past + [@current], old @past) and identical(@future, old @future + [old @current])
  } else {
    identical(self, old self)
  }

  previous = @past.pop() else return false
  @future.push(replace(edit @current, previous))
  true
}

// Returns false if there's nothing to redo.
pub fn History.redo<T: Owned>(edit self) -> Bool {
  claim result == (old @future.size > 0)
  claim if result {
    identical(@future + [@current], old @future) and identical(@past, old @past + [old @current])
  } else {
    identical(self, old self)
  }

  next = @future.pop() else return false
  @past.push(replace(edit @current, next))
  true
}

test "undo and redo walk through the versions, and a new one ends the redoing" {
  var history = History.new(1)
  history.record(2)
  history.record(3)
  expect history.undo() and history.undo() and not history.undo() and history.current == 1
  expect history.redo() and history.current == 2
  history.record(4)
  expect not history.redo() and history.past == [1, 2]
}
