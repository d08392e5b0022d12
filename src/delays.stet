// How long to wait between attempts. The wait is random so that sessions that collided once don't
// collide again. It stops growing soon, because the gear stands idle until the next attempt.

const first_ceiling_ms = 50
const last_ceiling_ms = 1000

type Ceiling = Int where first_ceiling_ms <= it <= last_ceiling_ms

pub type Backoff { ceiling_ms: Ceiling }

pub fn Backoff.new() -> Backoff { Backoff { ceiling_ms: first_ceiling_ms } }

// Returns a time between half of the ceiling and all of it, and doubles the ceiling.
pub fn Backoff.next_ms(edit self) -> Int {
  claim 25 <= result <= 1000
  claim any Random.below(choices) returned drawn {
    choices == (old @ceiling_ms) / 2 + 1 and result == (old @ceiling_ms) / 2 + drawn
  }

  claim @ceiling_ms == min(2 * (old @ceiling_ms), 1000)

  half = @ceiling_ms / 2
  @ceiling_ms = min(@ceiling_ms * 2, last_ceiling_ms)
  half + Random.below(half + 1)
}
