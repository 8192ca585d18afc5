// What the programs in this folder share. It has no main, so it isn't run as one of them.

// A wrong answer, a step that was too slow, or a bad argument.
pub data Mismatch { what: Text }

// The program's argument at this position, or `default` if it's left out.
pub fn number_argument(position: Size, default: u32, least: u32) -> u32 {
  args = Env.args()
  text = args.get(position) else return default
  if text.to_int() is some(number) and u32.of(number) is some(value) and value >= least {
    return value
  }

  fail Mismatch { what: "{text} isn't a number from {least} to {u32.max_value()}" }
}

// Times steps that follow one another.
pub type Stopwatch { step_start: MonotonicTime }

pub fn Stopwatch.start() -> Stopwatch { Stopwatch { step_start: Clock.monotonic() } }

pub fn Stopwatch.elapsed(self) -> Duration { Clock.monotonic() - @step_start }

// Prints what the step did and how long it took, and starts to time the next.
pub fn Stopwatch.finish_step(edit self, what: Str) {
  Console.print("{what}: {@elapsed()}")
  @step_start = Clock.monotonic()
}
