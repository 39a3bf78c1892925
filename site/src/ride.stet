// Whether a body counts toward the donkey's load. A jolt can toss one clear of the basket for a
// moment, so that goes by where it's been lately, and not just by where it is.
import ./body { ticks_per_second }

const half_second = ticks_per_second / 2

// A body drops out once it's been away for this many ticks. That's longer than any toss, and
// leaves time to show the change within half a second.
const patience = 24

// Where a body is found in one tick.
pub type Place = aboard | away | held_up

pub type Ticks = Int where 0 <= it <= half_second
pub type Ride = counted(ticks_away: Ticks) | left_out(ticks_to_wait: Ticks)

pub const not_begun = Ride.left_out(0)

pub fn Ride.is_counted(self) -> Bool { self is :counted(_) }

// It counts, and was found aboard in the latest tick.
pub fn Ride.is_counted_and_aboard(self) -> Bool { self == :counted(0) }

// What it has become one tick later.
pub fn Ride.next(self, place: Place) -> Ride {
  match (self, place) {
    (_, :held_up) => not_begun
    (:counted(_), :aboard) | (:left_out(0), :aboard) => :counted(0)
    (:counted(ticks), :away) if ticks + 1 < patience => :counted(ticks + 1)
    (:counted(_), :away) => :left_out(half_second)
    (:left_out(ticks), _) => :left_out(max(0, ticks - 1))
  }
}

// What a body's ride has become, once it has been found in the first `ticks` of `places` in turn.
spec fn after(places: [Place], ticks: Int) -> Ride {
  if ticks <= 0 or ticks > places.size { return not_begun }
  after(places, ticks - 1).next(places[ticks - 1])
}

proof fn timers_follow_places(places: [Place], now: Int) {
  require 0 <= now <= places.size
  claim match after(places, now) {
    :counted(ticks) => 0 <= ticks < patience
      and ticks < now
      and places[now - 1 - ticks] == :aboard
      and every tick in now - ticks..now { places[tick] == :away }
    :left_out(ticks) => 0 <= ticks <= half_second
  }

  if now > 0 { timers_follow_places(places, now - 1) }
}

// A body that counts was aboard in the last half second, and hasn't been in the hand since.
pub proof fn counts_nothing_long_gone(places: [Place], now: Int) {
  require 0 <= now <= places.size and after(places, now).is_counted()
  claim any seen in max(0, now - 30)..now {
    places[seen] == :aboard and every tick in seen..now { places[tick] != :held_up }
  }

  timers_follow_places(places, now)
}

// With the hand off it, a body that drops out is still out half a second later.
pub proof fn never_flickers(places: [Place], dropped: Int, now: Int) {
  require 1 <= dropped <= now <= min(places.size, dropped + 30)
  require after(places, dropped - 1).is_counted() and not after(places, dropped).is_counted()
  require every tick in dropped - 1..now { places[tick] != :held_up }
  claim after(places, now) == :left_out(30 - (now - dropped))

  if now > dropped { never_flickers(places, dropped, now - 1) }
}

// A body that counts while it's aboard goes on counting through a toss of a third of a second.
pub proof fn rides_out_a_toss(places: [Place], seen: Int, now: Int) {
  require 1 <= seen <= now <= min(places.size, seen + 20)
  require places[seen - 1] == :aboard and after(places, seen).is_counted()
  require every tick in seen..now { places[tick] != :held_up }
  claim after(places, now) is :counted(ticks) and ticks <= now - seen

  if now > seen { rides_out_a_toss(places, seen, now - 1) }
}

// A body that comes aboard and stays there counts within half a second.
pub proof fn counts_what_stays(places: [Place], landed: Int, now: Int) {
  require 0 <= landed < now <= places.size
  require every tick in landed..now { places[tick] == :aboard }
  claim if after(places, now) is :left_out(wait) { 0 <= wait <= 30 - (now - landed) }

  if now > landed + 1 { counts_what_stays(places, landed, now - 1) }
}
