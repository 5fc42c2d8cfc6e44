// One way that the night can go. An outcome is the night's steps without the parties that cancel.
import ./night { Step }

pub spec fn demand(steps: [Step]) -> Int {
  steps.sum(step => if step is :party(booking) { Int(booking.size) } else { 0 })
}

pub spec fn supply(steps: [Step]) -> Int {
  steps.sum(step => if step is :rooms(rooms) { Int(rooms) } else { 0 })
}

// The rooms that are refused in an outcome.
pub spec fn refused(outcome: [Step]) -> Int {
  claim result >= 0

  last = outcome.last() else return 0
  waiting = refused(outcome[..outcome.size - 1])
  match last {
    :party(booking) => waiting + booking.size
    :rooms(rooms) => max(waiting - rooms, 0)
  }
}

pub data Tally { demanded: Int, filled: Int, refused: Int }

// Places every party in the outcome.
pub fn place(outcome: [Step]) -> Tally {
  claim result.demanded == result.filled + result.refused
  claim result.demanded == demand(outcome) and result.refused == refused(outcome)
  claim 0 <= result.filled <= supply(outcome)

  var demanded = 0, filled = 0, waiting = 0
  for at, step in outcome {
    invariant demanded == demand(outcome[..at]) and waiting == refused(outcome[..at])
    invariant demanded == filled + waiting and 0 <= filled <= supply(outcome[..at])

    match step {
      :party(booking) => {
        demanded += booking.size
        waiting += booking.size
      }
      :rooms(rooms) => {
        placed = min(waiting, rooms)
        filled += placed
        waiting -= placed
      }
    }
  }

  Tally { demanded, filled, refused: waiting }
}

// How far the guests from one point upward outnumber the rooms from there upward.
spec fn shortfall(outcome: [Step], from: Int) -> Int {
  require 0 <= from <= outcome.size

  demand(outcome[from..]) - supply(outcome[from..])
}

// Empty rooms in a lower grade never make up for a shortfall above them.
pub proof fn nobody_moves_down(outcome: [Step], from: Int) {
  require 0 <= from <= outcome.size
  claim refused(outcome) >= shortfall(outcome, from)
}

// What's refused is a real shortfall, so no other placement that moves nobody down could do better.
pub proof fn nobody_is_refused_needlessly(outcome: [Step]) {
  claim any from in 0..=outcome.size { refused(outcome) == shortfall(outcome, from) }
}
