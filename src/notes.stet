// What surveyors write down, and which of those notes a mapmaker holds. A note never has a true
// position in it.
import json { Json }
import server/store
import ./compass { Bearing }
import ./ground { Obstacle }
import ./landmarks { Landmark }

pub data Sighting is Json { landmark: Landmark, bearing: Bearing }

// The obstacles that a scout reports. Everyone knows where the valley's edge is.
pub type Barrier = cliff | water
pub Barrier is Json

// A scout who was sent along `bearing` counted `paced` metres before they were halted.
pub data ScoutReport is Json { bearing: Bearing, paced: Int, by: Barrier }

// One stop on a walk. `at` is the landmark that the surveyor stood at, if any, and `paced` is how
// many metres they counted since their last stop.
pub data Stop {
  at: Landmark?,
  paced: Int,
  halted_by: Obstacle?,
  sightings: List<Sighting>,
  scouts: List<ScoutReport> = [],
}

// A note is stored once, under a number that's unique in its valley, and never changes.
pub data Note { author: Text, day: Int, stop: Stop }

// The numbers of the notes that a mapmaker holds.
pub type Notebook { pub readonly numbers: Set<Int> = Set() }
pub Notebook is store.Row

pub fn Notebook.empty() -> Notebook { Notebook {} }

pub fn Notebook.has_all(self, numbers: [Int]) -> Bool {
  numbers.all(number => @numbers.has(number))
}

pub fn Notebook.add(edit self, numbers: [Int]) {
  claim every number: Int {
    @numbers.has(number) == ((old @numbers).has(number) or numbers.has(number))
  }

  @numbers.extend(numbers)
}

// Returns the notes' numbers, oldest first, so that a map doesn't depend on how they were come by.
pub fn Notebook.in_order(self) -> List<Int> {
  claim every number: Int {
    result.count(it => it == number) == if @numbers.has(number) { 1 } else { 0 }
  }

  @numbers.keys().sorted()
}

pub proof fn same_notes_have_one_order(a: Notebook, b: Notebook) {
  claim if every number: Int { a.numbers.has(number) == b.numbers.has(number) } {
    a.in_order() == b.in_order()
  }

  if every number: Int { a.numbers.has(number) == b.numbers.has(number) } {
    same_members_sorted(a.in_order(), b.in_order(), (x, y) => x < y)
  }
}
