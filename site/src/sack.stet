// What a sack has and a sponge hasn't: it flattens as its salt melts, and swells when it's filled.
import ./body { full_shape, tick_seconds }
import ./ledger { full_sack }
import ./vector { Vector, blend, xy }

// In tenths of a gram.
pub const empty_weight = 1000

// An empty sack is this much of a full one's thickness.
const flattest = 0.4

// A flat sack that's been filled takes this long to swell, so that it doesn't toss what lies on it.
const swelling_seconds = 1.5

// A sack's place in the ledger's sacks.
pub type SackNumber = Int where 0 <= it < 2

pub data Sack {
  number: SackNumber,

  // This is 0 when it's flat, and 1 when it's as thick as a full one.
  plumpness: F64 = 1.0,
}

// How thick it is, as a share of a full one.
pub fn Sack.share_of_thickness(self) -> F64 { blend(flattest, 1.0, @plumpness) }

pub fn Sack.shape(self) -> List<Vector> {
  share = @share_of_thickness()
  full_shape.map(spot => xy(spot.x, spot.y * share))
}

// Makes it as thick as the salt that's in it, or lets it swell toward that for one tick.
pub fn Sack.fit_salt(edit self, salt: Int) {
  @plumpness = min(F64(salt) / F64(full_sack), @plumpness + tick_seconds / swelling_seconds)
}
