// What the page says about the scene.
import ./body { part_count, units_per_kilogram }
import ./donkey { Donkey, knees_under }
import ./ledger { full_sack }
import ./liquid { Liquid, salt_per_weight }
import ./pore { open_space }
import ./tint

// To the nearest tenth.
pub fn kilograms(weight: Int) -> Text {
  tenths = (weight * 10 + units_per_kilogram / 2) / units_per_kilogram
  "{tenths / 10}.{tenths % 10} kg"
}

fn percent_of(held: Int, capacity: Int) -> Int { max(1, (held * 100 + capacity / 2) / capacity) }

// A sponge with any water in it isn't called dry, however little there is.
pub fn wetness(held: Liquid) -> Text {
  if held.water == 0 { return "dry" }
  percent = percent_of(held.water, part_count * open_space)
  taste = if held.salt * 100 >= held.water * salt_per_weight { "salty " } else { "" }
  "{percent}% full of {taste}{tint.hue_of(held).name} water"
}

// Nor is a sack with any salt in it called empty.
pub fn fullness(salt: Int) -> Text {
  if salt == 0 { "empty" } else { "{percent_of(salt, full_sack)}% full of salt" }
}

expect [0, 1, 60_000_000, full_sack].map(salt => fullness(salt))
  == ["empty", "1% full of salt", "75% full of salt", "100% full of salt"]

// What the donkey says, in short lines.
pub fn remark(donkey: Donkey) -> List<Text> {
  match donkey.errand {
    :setting_out if donkey.load == 0 => ["A swim? Gladly."]
    :setting_out => ["A dip will make", "this lighter…"]
    :kneeling => ["Ahh. Lovely."]
    :coming_home if donkey.load_going_in > 0 and donkey.is_coming_home_heavier() => [
      "It was only {kilograms(donkey.load_going_in)}",
      "when I went in!",
    ]
    :coming_home if donkey.is_coming_home_lighter() => [
      "It worked!",
      "It was {kilograms(donkey.load_going_in)}",
      "when I went in!",
    ]
    :coming_home => ["Well, that", "didn’t help."]
    :resting if donkey.load == 0 => ["Nothing to carry.", "What a day!"]
    :resting => match knees_under(donkey.load) {
      :straight if donkey.has_sponge => ["Sponges? Light", "as a feather."]
      :straight => ["Light as", "a feather."]
      :springy => ["Hm. Were they", "always this heavy?"]
      :bent if donkey.has_wet_sponge => ["Oof. Could you", "wring one out?"]
      :bent => ["Oof. Salt is", "heavy stuff."]
      :wobbling => ["My poor knees!"]
    }
  }
}

expect [0, 499, 500, 9000, 19_500].map(weight => kilograms(weight))
  == ["0.0 kg", "0.0 kg", "0.1 kg", "0.9 kg", "2.0 kg"]

test "he complains of the river only if it made his load heavier" {
  wetter = Donkey { errand: :coming_home, load: 40_000, load_going_in: 9000 }
  expect remark(wetter).join(" ") == "It was only 0.9 kg when I went in!"
  expect remark(Donkey { ..wetter, load: 9000 }).join(" ") == "Well, that didn’t help."
}

test "he says that it worked only if his load is more than 0.2 kg lighter" {
  lighter = Donkey { errand: :coming_home, load: 39_999, load_going_in: 42_000 }
  expect remark(lighter).join(" ") == "It worked! It was 4.2 kg when I went in!"
  expect remark(Donkey { ..lighter, load: 40_000 }).join(" ") == "Well, that didn’t help."
}

test "he talks of sponges and wringing only when he carries a sponge" {
  (errand, load) = (each(donkey.Errand.all), each(0, 1000, 21_000, 42_000, 60_000))
  said = remark(Donkey { errand, load, load_going_in: each(0, 9000, 42_000) }).join(" ")
  expect not said.lower_ascii().contains("sponge") and not said.contains("wring")
  expect remark(Donkey { load: 9000, has_sponge: true })[0] == "Sponges? Light"
  expect remark(Donkey { load: 42_000, has_sponge: true, has_wet_sponge: true })[1]
    == "wring one out?"
}

test "when his blanket says 6.0 kg, his knees wobble" {
  expect kilograms(59_600) == "6.0 kg" and knees_under(59_600) == :wobbling
}

test "loads that read the same bend his knees the same" {
  for load in 0..150_000 {
    if kilograms(load) == kilograms(load + 1) { expect knees_under(load) == knees_under(load + 1) }
  }
}

test "a sponge is described by how full it is, and of what" {
  expect wetness(Liquid {}) == "dry"
  expect wetness(Liquid { water: 3 }) == "1% full of clear water"
  expect wetness(Liquid { water: 6000, red: 3_000_000, blue: 3_000_000 })
    == "40% full of purple water"
}

test "water is salty once its salt is a hundredth of its weight" {
  kilogram = Liquid { water: 10_000, salt: 10 * liquid.salt_per_gram, blue: 10_000_000 }
  expect wetness(kilogram) == "67% full of salty blue water"
  expect wetness(Liquid { ..kilogram, salt: kilogram.salt - 1 }) == "67% full of blue water"
}
