// Has a crew of walkers or sweepers each take a turn, on all cores, within one limit on their
// steps.
//
// Nothing in a round depends on timing or on the number of cores, so even a stopped search gives
// the same answer every time.
import ./outcome { Steps }
import ./puzzle { Digits }

// A walker or a sweeper.
pub trait Worker {
  type Tables  // What the whole crew reads, and none of it changes.

  spec can_go_on(self, tables: Self.Tables) -> Bool

  // It has found this number, or it's a solution in one of the branches that it has yet to try.
  spec answers_for(self, tables: Self.Tables, number: Digits) -> Bool

  // Returns how many steps it took.
  take_turn(edit self, tables: Self.Tables, max_steps: Steps) -> Steps uses nothing
    proved require @can_go_on(tables)
    claim result <= max_steps and @can_go_on(tables)
    claim every number: Digits {
      if (old self).answers_for(tables, number) { @answers_for(tables, number) }
    }
}

// A worker, and the steps that it took in the latest round.
pub data Turn<W> { worker: W, steps: Steps = 0 }

pub spec fn are_ready<W: Worker>(turns: [Turn<W>], tables: W.Tables) -> Bool {
  every turn in turns { turn.worker.can_go_on(tables) }
}

pub spec fn cover<W: Worker>(turns: [Turn<W>], tables: W.Tables, number: Digits) -> Bool {
  any turn in turns { turn.worker.answers_for(tables, number) }
}

// Returns how many steps the workers took in all. No turn has more than its share of `max_steps`.
pub fn run_round<W: Worker>(
  edit turns: [Turn<W>],
  tables: W.Tables,
  max_steps: Steps,
  turn_size: Steps,
) -> Steps {
  require turns.size > 0, max_steps > 0, turn_size > 0
  proved require are_ready(turns, tables)
  claim result <= max_steps and are_ready(turns, tables)
  claim every number: Digits {
    if cover(old turns, tables, number) { cover(turns, tables, number) }
  }

  active = min(turns.size, max_steps)
  share = min(turn_size, max_steps / active)
  turns[..active].parallel_each((at, edit turn) => {
    invariant are_ready(turns, tables) and every done in 0..at { turns[done].steps <= share }

    turn.steps = turn.worker.take_turn(tables, share)
  })

  turns[..active].sum(turn => turn.steps)
}
