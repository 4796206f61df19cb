// The terms that the package's claims are written in. None of this is compiled, and it shares no
// logic with the code that it judges.

part of writeonce

pub spec fn WriteOnceArray.states(self) -> [State] { @cells.map(cell => cell.state()) }

// Whether a need makes sense for an array of this size.
pub spec fn Need.fits(self, size: Int) -> Bool {
  match self {
    :range(from, to) => 0 <= from <= to <= size
    :positions(positions) => every position in positions { 0 <= position < size }
    :any_of(count, from, to) => 0 <= from <= to <= size and 0 <= count <= to - from
  }
}

pub spec fn Need.is_met(self, states: [State]) -> Bool {
  @fits(states.size) and match self {
    :range(from, to) => every position in from..to { states[position] == :filled }
    :positions(positions) => every position in positions { states[position] == :filled }
    :any_of(count, from, to) => states[from..to].count(state => state == :filled) >= count
  }
}

pub spec fn Need.is_impossible(self, states: [State]) -> Bool {
  @fits(states.size) and match self {
    :range(from, to) => any position in from..to { states[position] == :failed }
    :positions(positions) => any position in positions { states[position] == :failed }
    :any_of(count, from, to) => states[from..to].count(state => state != :failed) < count
  }
}

pub spec fn Need.includes(self, position: Int) -> Bool {
  match self {
    :range(from, to) | :any_of(_, from, to) => from <= position < to
    :positions(positions) => any listed in positions { listed == position }
  }
}
