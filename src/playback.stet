// Shows an errand step by step. The game has already done all of it, so nothing here can change how
// it comes out.
import ./errand { Step }
import ./haul { Haul }

const slowest_beat = 90ms

// A walk has to be over within three seconds, and this leaves time to draw its end.
const longest_walk = 2700ms

pub type Playback { steps: List<Step>, started: Duration? = none, at: Size = 0 }
  where at < steps.size

pub fn Playback.of(take steps: List<Step>) -> Playback? {
  if steps.is_empty() { none } else { Playback { steps } }
}

pub fn Playback.haul(self) -> read Haul { @steps[@at].before }

// How long each step is shown for.
pub fn Playback.beat(self) -> Duration {
  min(slowest_beat, Duration.from_ms(longest_walk.ms() / @steps.size))
}

// Moves on to the step that's due, counting from the first call, and returns false once they're all
// over. It goes by the time and not by beats, so that a slow terminal can't drag the walk out.
pub fn Playback.advance(edit self, now: Duration) -> Bool {
  started = @started else now
  @started = started
  due = (now - started).ms() / @beat().ms()
  if due >= @steps.size { return false }
  @at = due
  true
}
