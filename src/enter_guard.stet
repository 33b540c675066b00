// Keeps an Enter that's doubled or held from skipping the verdict and the replay.

// Enter can't leave the replay this soon after the verdict, or this soon after another Enter.
const verdict_time = 1s
const enter_pause = 250ms

pub type EnterGuard {
  has_seen_verdict: Bool = false,
  // How many times Enter has been pressed, with no pause between them or since.
  recent_enters: Int = 0,
}

pub fn EnterGuard.new() -> EnterGuard { EnterGuard {} }

// Counts an Enter, and returns true if it comes too soon to leave the replay. Every Enter has to be
// counted, since one that's held may have begun on any screen.
pub fn EnterGuard.press(edit self) -> Bool {
  is_too_soon = not @has_seen_verdict or @recent_enters > 0
  @recent_enters += 1
  is_too_soon
}

// `has_elapsed` runs the timer with that name. Each Enter gives the pause a new name, which starts
// it again.
pub fn EnterGuard.run_timers(edit self, has_verdict: Bool, has_elapsed: fn(Str, Duration) -> Bool) {
  if has_verdict and not @has_seen_verdict and has_elapsed("verdict", verdict_time) {
    @has_seen_verdict = true
  }

  if @recent_enters > 0 and has_elapsed("enter {@recent_enters}", enter_pause) {
    @recent_enters = 0
  }
}
