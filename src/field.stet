// The three things to deduce about each task, and the range of each.
import ./schedule { Length, Task }
import ./solver { Ranges }

pub type Field = rank | period | cost

pub spec fn Field.of(self, place: Int, task: Task) -> Int {
  match self {
    :rank => place + 1
    :period => task.period
    :cost => task.cost
  }
}

pub fn Field.lowest(self, ranges: Ranges) -> Length {
  if self == :period { ranges.min_period } else { 1 }
}

pub fn Field.highest(self, ranges: Ranges) -> Length {
  match self {
    :rank => ranges.task_count
    :period => ranges.max_period
    :cost => ranges.max_cost
  }
}
