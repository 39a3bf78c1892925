// Whether a body counts toward the donkey's load. A jolt can toss one clear of the basket for a
// moment, so that goes by where it's been lately, and not just by where it is.
import ./body { ticks_per_second }

const half_second = ticks_per_second / 2

// A body drops out once it's been away for this many ticks. That's longer than any toss, and
// leaves time to show the change within half a second.
const patience = 24

// Where a body is found in one tick.
pub type Sighting = aboard | away | held_up

pub type Ticks = Int where 0 <= it <= half_second
pub type Ride = counted(ticks_away: Ticks) | left_out(ticks_to_wait: Ticks)

pub const not_begun = Ride.left_out(0)

pub fn Ride.is_counted(self) -> Bool { self is :counted(_) }

// It counts, and was found aboard in the latest tick.
pub fn Ride.is_counted_and_aboard(self) -> Bool { self == :counted(0) }

// What it has become one tick later.
pub fn Ride.next(self, sighting: Sighting) -> Ride {
  match (self, sighting) {
    (_, :held_up) => not_begun
    (:counted(_), :aboard) | (:left_out(0), :aboard) => :counted(0)
    (:counted(ticks), :away) if ticks + 1 < patience => :counted(ticks + 1)
    (:counted(_), :away) => :left_out(half_second)
    (:left_out(ticks), _) => :left_out(max(0, ticks - 1))
  }
}

// What a body's ride has become, after each of the first `ticks` of `sightings` in turn.
spec fn after(sightings: [Sighting], ticks: Int) -> Ride {
  if ticks <= 0 or ticks > sightings.size { return not_begun }
  after(sightings, ticks - 1).next(sightings[ticks - 1])
}

proof fn timers_follow_sightings(sightings: [Sighting], now: Int) {
  require 0 <= now <= sightings.size
  claim match after(sightings, now) {
    :counted(ticks) => 0 <= ticks < patience
      and ticks < now
      and sightings[now - 1 - ticks] == :aboard
      and every tick in now - ticks..now { sightings[tick] == :away }
    :left_out(ticks) => 0 <= ticks <= half_second
  }

  if now > 0 { timers_follow_sightings(sightings, now - 1) }
}

// A body that counts was aboard in the last half second, and hasn't been in the hand since.
pub proof fn counts_nothing_long_gone(sightings: [Sighting], now: Int) {
  require 0 <= now <= sightings.size and after(sightings, now).is_counted()
  claim any seen in max(0, now - 30)..now {
    sightings[seen] == :aboard and every tick in seen..now { sightings[tick] != :held_up }
  }

  timers_follow_sightings(sightings, now)
}

// With the hand off it, a body that drops out is still out half a second later.
pub proof fn never_flickers(sightings: [Sighting], dropped: Int, now: Int) {
  require 1 <= dropped <= now <= min(sightings.size, dropped + 30)
  require after(sightings, dropped - 1).is_counted() and not after(sightings, dropped).is_counted()
  require every tick in dropped - 1..now { sightings[tick] != :held_up }
  claim after(sightings, now) == :left_out(30 - (now - dropped))

  if now > dropped { never_flickers(sightings, dropped, now - 1) }
}

// A body that counts while it's aboard goes on counting through a toss of a third of a second.
pub proof fn rides_out_a_toss(sightings: [Sighting], seen: Int, now: Int) {
  require 1 <= seen <= now <= min(sightings.size, seen + 20)
  require sightings[seen - 1] == :aboard and after(sightings, seen).is_counted()
  require every tick in seen..now { sightings[tick] != :held_up }
  claim after(sightings, now) is :counted(ticks) and ticks <= now - seen

  if now > seen { rides_out_a_toss(sightings, seen, now - 1) }
}

// A body that comes aboard and stays there counts within half a second.
pub proof fn counts_what_stays(sightings: [Sighting], landed: Int, now: Int) {
  require 0 <= landed < now <= sightings.size
  require every tick in landed..now { sightings[tick] == :aboard }
  claim if after(sightings, now) is :left_out(wait) { 0 <= wait <= 30 - (now - landed) }

  if now > landed + 1 { counts_what_stays(sightings, landed, now - 1) }
}
