// What the command line has to repeat for a run to be carried on.
import ./deadline { Deadline }
import ./rules { Action, Rule }

// `rules` has the awake and elapsed limits and the sleep rules. A calendar limit is kept as it was
// given, since 06:00 stands for another moment each day.
pub data Terms { command: List<Text>, rules: List<Rule>, calendar: List<(Deadline, Action)> }

pub table Difference | words: LogLine {
  job                | "a different job, or different arguments"
  rules              | "different limits or sleep rules"
}

// The order of the limits and rules doesn't matter.
pub fn Terms.difference_from(self, other: Terms) -> Difference? {
  claim (result is none)
    == (@command == other.command
      and is_permutation(@rules, other.rules)
      and is_permutation(@calendar, other.calendar))

  if @command != other.command { return :job }
  if has_same_items(@rules, other.rules) and has_same_items(@calendar, other.calendar) {
    return none
  }

  :rules
}

fn has_same_items<T: Equal + Copy>(one: [T], other: [T]) -> Bool {
  (one + other).all(item => one.count(held => held == item) == other.count(held => held == item))
}
