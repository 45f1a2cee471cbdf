// Reads that go through many purchases take turns, so that a rush of them can't hold all of the
// database's connections while the order system waits.
import error
import settings
import server/slots

const patience = 25s  // A request has 30 s in all.

pub type Limits { per_queue: Int, total: Int }

// Two of the pool's connections never run a transaction, so leaving four leaves two for writes.
pub fn limits_for(pool_size: Int) -> Limits {
  Limits { per_queue: max(pool_size / 4, 1), total: max(pool_size - 4, 1) }
}

// Every page and report passes through `slow_reads`, once it has a slot in its own queue.
pub type Queue = lookups | slow_reads | reports | cut(Text) | product(Text)

// How many of a queue's calls may run at once.
fn Queue.slot_count(self, limits: Limits) -> Int {
  match self {
    :lookups => 2  // With two, one stalled connection doesn't stop every page.
    :slow_reads => limits.total
    :reports | :cut(_) | :product(_) => limits.per_queue
  }
}

fn Queue.key(self) -> Text {
  match self {
    :lookups => "lookups"
    :slow_reads => "slow reads"
    :reports => "the reports"
    :cut(id) => "cut " + id
    :product(id) => "product " + id
  }
}

// Whatever a garment's id is, its queue's slots are its own.
pub proof fn no_two_queues_share_a_key(one: Queue, other: Queue) {
  claim if one != other { one.key() != other.key() }
}

// A read waits in its own queue first, so that a best seller's wait isn't everyone's. `spent` is
// how long it took to find that queue.
pub fn run<R: Owned>(
  queue: Queue,
  spent: Duration = 0s,
  slow_read: fn() -> R fails error.Error,
) -> R {
  left = max(patience - spent, 0s)
  in_slot(queue, left, () => in_slot(:slow_reads, left, slow_read))
}

// Finding a page's queue is quick, so it doesn't wait behind the slow reads.
pub fn run_lookup(lookup: fn() fails error.Error) { in_slot(:lookups, patience, lookup) }

fn in_slot<R>(queue: Queue, timeout: Duration, work: fn() -> R fails error.Error) -> R {
  count = queue.slot_count(settings.Given<Limits>.get())
  slots.run_when_free(queue.key(), () => count, timeout, work)
    else fail error.unavailable("Too many slow reads are waiting.", code: "busy")
}
