// What string work costs on the imaginary processor. The string routines count their steps, and
// this module prices them, at the same rates for both machines.

// The processor runs at 1 MHz.
pub const per_second = 1_000_000

// The prices are made up, but are close to what a 6502 would take. An operation is one join or one
// CUT. They share a step since the price is the same, and one more count would slow each LET.
pub table Step     | cycles: Int {
  start_operation  | 250
  copy_byte        | 16
  write_trailer    | 24
  start_collection | 120
  start_search     | 60
  read_descriptor  | 32
  read_trailer     | 45
  move_string      | 70
}

// How many times each step was taken.
pub type Work { counts: [Size; Step.all.size] = [0; Step.all.size] }

pub fn Work.new() -> Work { Work {} }

pub fn Work.add(edit self, step: Step, times: Size = 1) { @counts[Int(step)] += times }

pub fn Work.count(self, step: Step) -> Size { @counts[Int(step)] }

// Since `was`, only these steps of a LET or a CUT have been counted, and this many of each.
pub spec fn Work.has_added(self, was: Work, operations: Int, bytes: Int, trailers: Int) -> Bool {
  every step in Step.all {
    @count(step) - was.count(step) == match step {
      :start_operation => operations
      :copy_byte => bytes
      :write_trailer => trailers
      else => 0
    }
  }
}

pub fn Work.cycles(self) -> Int { Step.all.sum(step => @count(step) * step.cycles) }

test "work costs the sum of its steps" {
  var work = Work()
  expect work.cycles() == 0
  work.add(:start_operation)
  work.add(:copy_byte, 10)
  work.add(:copy_byte, 5)
  expect work.count(:copy_byte) == 15 and work.cycles() == 250 + 15 * 16
}
