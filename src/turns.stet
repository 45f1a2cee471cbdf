// Reads that go through many purchases take turns, so that a rush of them can't hold all of the
// database's connections while the order system waits.
import error
import settings
import server/slots

pub const patience = 25s  // A request has 30 s in all.

pub type Limits { per_topic: Int, total: Int }

// Two of the pool's connections never run a transaction, so leaving four leaves two for writes.
pub fn limits_for(pool_size: Int) -> Limits {
  Limits { per_topic: max(pool_size / 4, 1), total: max(pool_size - 4, 1) }
}

pub type Queue = lookups | slow_reads | reports | cut(Text) | product(Text)

fn Queue.key(self) -> Text {
  match self {
    :lookups => "lookups"
    :slow_reads => "slow reads"
    :reports => "the reports"
    :cut(id) => "cut " + id
    :product(id) => "product " + id
  }
}

// Whatever a garment's id is, its queue's slots are its own.
pub proof fn no_two_queues_share_a_key(one: Queue, other: Queue) {
  claim if one != other { one.key() != other.key() }
}

// A read waits among those on its own topic first, so that a best seller's queue isn't everyone's.
// `spent` is how long it took to find its topic.
pub fn run<R: Owned>(
  topic: Queue,
  spent: Duration = 0s,
  slow_read: fn() -> R fails error.Error,
) -> R {
  limits = settings.Given<Limits>.get()
  left = max(patience - spent, 0s)
  in_slot(topic, limits.per_topic, left, () => in_slot(:slow_reads, limits.total, left, slow_read))
}

pub fn in_slot<R>(
  queue: Queue,
  count: Int,
  timeout: Duration,
  work: fn() -> R fails error.Error,
) -> R {
  slots.run_when_free(queue.key(), () => count, timeout, work)
    else fail error.unavailable("Too many slow reads are waiting.", code: "busy")
}
