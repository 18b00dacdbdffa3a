// What the scripts in this folder share. It has no `main`, so it isn't run as one of them.
import tasks

pub data Mismatch { job: Text }

// Makes a call and prints how long it took, or fails if it needs more CPU time or memory than this.
pub fn in_time<T: Owned + Copy>(
  job: Str,
  cpu: Duration,
  call: fn() -> T,
  memory: Int = Size.max_items(),
) -> T {
  limits = tasks.Limits { cpu: :total(cpu), memory }
  started = Clock.monotonic()
  made = tasks.isolated(limits: limits, () => call()) catch stop {
    Console.print("{job}: {stop}")
    fail Mismatch { job }
  }

  Console.print("{job}: {Clock.monotonic() - started}")
  made
}

// A condition inside this many parentheses. Each level has fields of its own, so that none can be
// folded away.
pub fn nested(innermost: Str, depth: Size) -> Text {
  levels = List.filled_by(depth, n => "a{n} == 1 or b{n} == 1 and (")
  levels.join("") + innermost + ")".repeat(depth)
}
