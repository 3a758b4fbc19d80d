// Times how long it is since the broker last carried out a request on one connection.
//
// The listener's own timeouts can't do that, since a write has a whole minute of its own, however
// long the client had been silent before it.
import tasks

// A client that has crashed or frozen stays on its friends' lists for this long.
const timeout = 60s

// If the broker itself was held up, a request that came in time has this long to be read.
const last_chance = 250ms

// A connection shares this with the task that waits for it to fall silent.
pub shared port Silence = Timer { pause, restart, time_left, has_run_out }

// It has no deadline while a request is being carried out.
pub type Timer { deadline: MonotonicTime? }

pub fn start() -> Timer { Timer { deadline: Clock.monotonic() + timeout } }

pub fn Timer.pause(edit self) { @deadline = none }

pub fn Timer.restart(edit self) { @deadline = Clock.monotonic() + timeout }

// The timer can't run out any sooner than this.
pub fn Timer.time_left(self) -> Duration {
  deadline = @deadline else return timeout
  deadline - Clock.monotonic()
}

pub fn Timer.has_run_out(self) -> Bool { @time_left() <= 0s }

// Carrying out a request isn't silence, however long it takes. The time starts again afterward.
pub fn pause_for<T, E>(work: fn() -> T fails E) -> T {
  Silence.pause()
  outcome = work()
  Silence.restart()
  outcome
}

// Returns true once the client has been silent for too long. It returns false if the task is
// canceled, or if `is_wanted` is false after a wake of `key`.
pub fn wait_for_timeout(key: tasks.Notify, is_wanted: nonblocking fn() -> Bool) -> Bool {
  loop {
    if key.wait_until(Silence.time_left(), () => not is_wanted()) { return false }
    if tasks.is_canceled() { return false }
    if not Silence.has_run_out() { continue }
    if tasks.sleep(last_chance) is not :woke { return false }
    if Silence.has_run_out() { return true }
  }
}
