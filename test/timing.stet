// What the timed programs in this folder share. They're here and not in tests/, since a test there
// has a simulated clock, and these need the real one and an optimized build.

import excerpts { Change, Sequence }

data Fault { problem: Text }

pub fn check(is_right: Bool, name: Str) {
  if not is_right { fail Fault { problem: "{name} gave the wrong result" } }
}

// Does some work and prints how long it took. It fails unless that's under the limit.
pub fn timed<R, E>(name: Str, limit: Duration, work: fn() -> R fails E) -> R {
  start = Clock.monotonic()
  result = work()
  elapsed = Clock.monotonic() - start
  Console.print("{name}: {elapsed}")
  if elapsed >= limit { fail Fault { problem: "{name} took {elapsed}" } }
  result
}

pub type Direction = undo | redo

pub fn Direction.travel(self, edit view: Sequence<u8>) -> List<Change> {
  match self {
    :undo => view.undo()
    :redo => view.redo()
  }
}
