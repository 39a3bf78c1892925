// The donkey: his knees, his basket and his trip to the river.
import ./body { step_seconds, units_per_kilogram }
import ./land
import ./vector { Vector, approach, blend, xy }

pub const home = 1085.0
const ford = 1405.0
const walking_speed = 105.0
const kneeling_seconds = 5.0

// How high the basket's floor is when his legs are straight, and how far it drops when he kneels.
pub const basket_height = 190.0
pub const kneeling_crouch = 88.0

// Where his hooves are, measured forward from the middle of the basket.
pub const hind_hoof = -40.0
pub const fore_hoof = 92.0

// On his way home, he notices that his load has changed only if that's by more than 0.2 kg.
const unnoticed_change = units_per_kilogram / 5

pub type Errand = resting | setting_out | kneeling | coming_home

pub data Donkey {
  x: F64 = home,
  speed: F64 = 0.0,

  // This is 1 when he faces the river and -1 when he faces away, and between them as he turns.
  facing: F64 = 1.0,
  errand: Errand = :resting,
  seconds_knelt: F64 = 0.0,

  // The weight of the sponges and sacks that he carries, and what it was when he last knelt in the
  // river.
  load: Int = 0,
  load_going_in: Int = 0,
  has_sponge: Bool = false,
  has_wet_sponge: Bool = false,

  // How much salt has melted from sacks in his load since he last set out.
  salt_melted: Int = 0,

  // How many pixels his knees have given.
  crouch: F64 = 0.0,
  crouch_speed: F64 = 0.0,

  // This is 0 when he's on his hooves, and 1 when he lies with his legs folded under him.
  fold: F64 = 0.0,
}

pub type Knees = straight | springy | bent | wobbling

// They give way when his blanket, which is rounded, first says 1.5, 3.5 and 6.0 kg.
pub table knees_under(load: Int) -> Knees {
  ..14_500 => :straight
  ..34_500 => :springy
  ..59_500 => :bent
  else     => :wobbling
}

// Each kilogram bends his knees further, but by less than the last, so he never quite goes down.
pub fn crouch_under(load: Int) -> F64 {
  76.0 * (1.0 - (-F64(load) / F64(6 * units_per_kilogram)).exp())
}

pub fn Donkey.hoof(self, forward: F64) -> Vector {
  x = @x + forward * @facing
  xy(x, land.ground_at(x))
}

// The middle of the basket's floor.
pub fn Donkey.basket(self) -> Vector {
  xy(@x, blend(@hoof(hind_hoof).y, @hoof(fore_hoof).y, 0.5) - basket_height + @crouch)
}

pub fn Donkey.is_coming_home_lighter(self) -> Bool {
  @errand == :coming_home and @load < @load_going_in - unnoticed_change
}

pub fn Donkey.is_coming_home_heavier(self) -> Bool {
  @errand == :coming_home and @load > @load_going_in + unnoticed_change
}

pub fn Donkey.set_out(edit self) {
  if @errand != :resting { return }
  @errand = :setting_out
  @seconds_knelt = 0.0
  @salt_melted = 0
}

pub fn Donkey.step(edit self) {
  match @errand {
    :resting => @face(1.0)
    :setting_out => if @walk_to(ford, 1.0) {
      @errand = :kneeling
      @load_going_in = @load
    }
    :kneeling => {
      @seconds_knelt += step_seconds
      if @seconds_knelt > kneeling_seconds { @errand = :coming_home }
    }
    :coming_home => if @walk_to(home, -1.0) { @errand = :resting }
  }

  (goal, spring) = if @errand == :kneeling {
    (kneeling_crouch, 12.0)
  } else {
    (crouch_under(@load), 30.0)
  }

  @crouch_speed += ((goal - @crouch) * spring - @crouch_speed * 8.0) * step_seconds
  @crouch += @crouch_speed * step_seconds
  @fold = if @errand == :kneeling {
    approach(@fold, 1.0, 0.9 * step_seconds)
  } else {
    approach(@fold, 0.0, 3.0 * step_seconds)
  }
}

fn Donkey.face(edit self, direction: F64) {
  @facing = approach(@facing, direction, 4.0 * step_seconds)
}

// Returns true once he's there. He starts and stops gently, so as not to spill his load, and a
// heavy one slows him down.
fn Donkey.walk_to(edit self, goal: F64, direction: F64) -> Bool {
  @face(direction)
  left = (goal - @x) * direction
  if left <= 0.0 {
    @speed = 0.0
    return true
  }

  pace = walking_speed - 0.7 * crouch_under(@load)
  @speed = approach(
    @speed,
    if @facing == direction { min(pace, 12.0 + 2.0 * left) } else { 0.0 },
    150.0 * step_seconds,
  )
  @x += @speed * direction * step_seconds
  false
}
