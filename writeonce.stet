// An array whose cells are each filled a single time, in any order, and which tells waiting readers
// when the cells they need are complete.

pub module

// A cell starts out missing, and can change once.
pub type State = missing | filled | failed

type Cell<T: Owned> = missing | filled(T) | failed

table Cell.state(self) -> State {
  :missing   => :missing
  :filled(_) => :filled
  :failed    => :failed
}

// Why a cell can't be changed. Each case holds the position.
pub type WriteError = out_of_bounds(Int) | already_filled(Int) | already_failed(Int)

WriteError is Shown {
  fn text(self) -> Text {
    match self {
      :out_of_bounds(position) => "position {position} is outside the array"
      :already_filled(position) => "cell {position} is already filled"
      :already_failed(position) => "cell {position} has already failed"
    }
  }
}

pub type WriteOnceArray<T: Owned> { cells: List<Cell<T>> }

// Makes an array of missing cells, at positions 0 to size - 1.
pub fn WriteOnceArray.new(size: Size) -> WriteOnceArray<T> {
  WriteOnceArray { cells: List.filled_by(size, _ => Cell<T>.missing) }
}

pub fn WriteOnceArray.size(self) -> Size { @cells.size }

// Returns none if the position is outside the array.
pub fn WriteOnceArray.state(self, position: Int) -> State? { (try @cells.get(position)).state() }

// Returns a filled cell's value without copying it, or none for any other position.
pub fn WriteOnceArray.get(self, position: Int) -> read T? {
  if @cells.get(position) is some(:filled(value)) { value } else { none }
}

// Fills a cell. Writing an equal value again does nothing, so a job can safely be run twice.
pub fn WriteOnceArray.write<T: Owned + Equal>(edit self, position: Int, take value: T)
    fails WriteError {
  match @cells.get(position) {
    none => fail :out_of_bounds(position)
    some(:failed) => fail :already_failed(position)
    some(:filled(held)) => if held == value { return } else { fail :already_filled(position) }
    some(:missing) => {}
  }

  @cells[position] = :filled(value)
}

// Records that a cell will never be filled. Marking it again does nothing.
pub fn WriteOnceArray.mark_failed(edit self, position: Int) fails WriteError {
  match @state(position) {
    none => fail :out_of_bounds(position)
    some(:filled) => fail :already_filled(position)
    some(:failed) => return
    some(:missing) => {}
  }

  @cells[position] = :failed
}
