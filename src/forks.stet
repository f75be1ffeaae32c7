// Keeps the stacks that each forked child will inherit, until it speaks. Its parent may have ended
// them by then, or have gone.
import ./protocol { Id, Refusal }
import ./session { Label, Watched, are_announced }

type Stage = under_way | over | failed

data Fork { parent: Int, thread: Id, stage: Stage = :under_way, stacks: List<Watched> = [] }

// Only the thread that forks lives on in the child.
fn Fork.passes_on(self, stack: Watched) -> Bool {
  stack.pid == @parent and (stack.owner.thread is none or stack.owner.thread == @thread)
}

pub type Forks { by_ticket: Map<Id, Fork> }

pub spec fn Forks.has_only(self, announced: [Label]) -> Bool {
  every _, fork in @by_ticket { are_announced(fork.stacks, announced) }
}

pub fn Forks.new() -> Forks { Forks { by_ticket: Map() } }

pub fn Forks.begin(edit self, ticket: Id, parent: Int, thread: Id, open: [Watched]) {
  fork = Fork { parent, thread }
  @by_ticket[ticket] = Fork { ..fork, stacks: open.filter(stack => fork.passes_on(stack)) }
}

// Another thread may announce a stack during a fork, in time for the child to use it.
pub fn Forks.add(edit self, stack: Watched) {
  for _, edit fork in @by_ticket {
    if fork.stage is :under_way and fork.passes_on(stack) { fork.stacks.push(stack) }
  }
}

// A failed fork is kept, since the header goes by errno, which another fork handler may have set.
pub fn Forks.end(edit self, ticket: Id, has_failed: Bool) {
  edit fork = @by_ticket.get(ticket) else return
  fork.stage = if has_failed { :failed } else { :over }
}

// A process may end in the middle of a fork, and its ID may be used again.
pub fn Forks.end_all_of(edit self, parent: Int) {
  for _, edit fork in @by_ticket {
    if fork.parent == parent and fork.stage is :under_way { fork.stage = :over }
  }
}

// Returns the stacks that this fork's child inherits.
pub fn Forks.hand_over(edit self, ticket: Id) -> List<Watched> {
  fork = @by_ticket.swap_remove(ticket) else fail Refusal.unknown_fork
  fork.stacks
}

// The stacks of the children that never spoke, as when one is killed at once.
pub fn Forks.unclaimed(self) -> List<Watched> {
  claim every stack in result {
    any _, fork in @by_ticket { fork.stacks.has(stack) }
  }

  var stacks = List<Watched>()
  for _, fork in @by_ticket {
    if fork.stage is not :failed { stacks.extend(fork.stacks) }
  }

  stacks
}
