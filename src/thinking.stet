// The one line in which hints and computer players wait for the helper threads.
//
// Left to itself, the runtime shares those threads among clients' addresses, and gives all the
// computer players together just one share. This line is first come, first served.
import cores
import semaphore { Semaphore }

pub shared port Thinkers = Semaphore

// It lets in just enough work to keep the threads busy, since that much is still shared by address.
pub fn new() -> Semaphore { Semaphore.new(2 * cores.count()) }

// Returns none if this task is canceled.
pub fn in_turn<R: Copy + Owned>(think: pure fn() -> R) -> R? {
  semaphore.with_permit(Thinkers, () => cores.compute(think)) catch _ { none }
}
