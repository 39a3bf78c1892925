// A page test can't give a key a name and a place that differ, so these make their own events.
fn key(name: Str, code: Str) -> KeyEvent { KeyEvent { key: name, code } }

fn shortcut_of(event: KeyEvent) -> Shortcut? {
  var fresh = Keyboard {}
  fresh.press(event)
}

test "on a Russian keyboard, the keys go by their places, with or without Caps Lock" {
  expect [shortcut_of(key(each("ы", "Ы"), "KeyS")), shortcut_of(key("ц", "KeyW"))]
    == [:squeeze, :wring]
  expect shortcut_of(key("т", "KeyN")) == :next and shortcut_of(key("к", "KeyR")) == :river
  expect shortcut_of(key("ф", "KeyA")) is none and shortcut_of(key("ж", "Semicolon")) is none
}

test "on a French keyboard, the keys go by their letters" {
  expect shortcut_of(key("w", "KeyZ")) == :wring
  expect shortcut_of(key("z", "KeyW")) is none
}

test "a key that types an ASCII mark, or nothing, doesn't go by its place" {
  expect shortcut_of(key(each("'", ",", "Dead"), "KeyW")) is none
}

test "with a modifier, a Russian key is left to the browser, as a Latin one is" {
  plain = key(each("r", "к"), "KeyR")
  event = each(
    KeyEvent { ..plain, ctrl: true },
    KeyEvent { ..plain, meta: true },
    KeyEvent { ..plain, alt: true },
    KeyEvent { ..plain, shift: true },
  )
  expect shortcut_of(event) is none
}

test "letting go of a key ends its own grip, whatever it's called by then" {
  (squeezer, wringer) =
    each((key("ы", "KeyS"), key("ц", "KeyW")), (key("s", "KeyS"), key("w", "KeyZ")))
  name = each("s", "S", "ы", "w", "z", "ß")
  var fresh = Keyboard {}
  expect fresh.press(squeezer) == :squeeze and fresh.press(wringer) == :wring
  expect fresh.release(key(name, "KeyQ")) is none
  expect fresh.release(key(name, squeezer.code)) == :squeeze
  expect fresh.release(key(name, wringer.code)) == :wring
}

test "keys that have no places are told apart by their letters" {
  var fresh = Keyboard {}
  expect fresh.press(key("s", "")) == :squeeze and fresh.press(key("w", "")) == :wring
  expect fresh.release(key("S", "")) == :squeeze and fresh.release(key("w", "")) == :wring
}
