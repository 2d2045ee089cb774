// What has been wrong with the bird lately. One that's on the edge of a trouble is in and out of it
// several times a second, which is too fast for anyone to read about.
import ./health { Health, gravity }

const memory = 2s

// `last_seen` has the time on the clock when the bird was last in each state.
pub type Troubles { pub readonly last_seen: Map<Health, MonotonicTime> = Map() }

pub fn Troubles.new() -> Troubles { Troubles {} }

pub fn Troubles.note(edit self, state: Health, now: MonotonicTime) {
  claim every other: Health {
    @last_seen.get(other) == if other == state { now } else { (old @last_seen).get(other) }
  }

  @last_seen[state] = now
}

// The worst of how the bird is at present, and how it has been.
pub fn Troubles.worst(self, present: Health, now: MonotonicTime) -> Health {
  claim result == present or @has_seen_lately(result, now)
  claim every state: Health {
    if state == present or @has_seen_lately(state, now) { gravity(result) >= gravity(state) }
  }

  var worst = present
  for state, then in @last_seen {
    invariant every seen: Health {
      if seen == present or (@has_seen_lately(seen, now) and not _rest.has(seen)) {
        gravity(worst) >= gravity(seen)
      }
    }

    if now - then <= memory { worst = health.worse(worst, state) }
  }

  worst
}

// ## The words of the claims
// This spells out the time, so that it doesn't move with the code.

pub spec fn Troubles.has_seen_lately(self, state: Health, now: MonotonicTime) -> Bool {
  @last_seen.get(state) is some(then) and now - then <= 2s
}
