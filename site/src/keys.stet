// The keyboard. The letters work anywhere on the page, and the arrows while the picture has the
// focus, so that they still scroll the page otherwise.
import widgets/shortcuts { Command }
import ./controls { Arrow }
import ./play
import ./sponge { Grip }

pub type Shortcut = squeeze | wring | next | river

pub const commands: List<Command<Shortcut>> = [
  Command { id: Shortcut.squeeze, label: "Squeeze, for as long as it’s held", keys: "s" },
  Command { id: Shortcut.wring, label: "Wring, for as long as it’s held", keys: "w" },
  Command { id: Shortcut.next, label: "Choose the next sponge or sack", keys: "n" },
  Command { id: Shortcut.river, label: "Send the donkey to the river", keys: "r" },
]

// `grips` has the grip that each key began. A key's name can change while it's down, with Shift or
// the layout, so they're known by their places.
type Keyboard {
  listener: shortcuts.Listener = shortcuts.Listener(),
  grips: Map<Text, Grip> = Map(),
}

fn Keyboard.press(edit self, event: KeyEvent) -> Shortcut? {
  shortcut = try @listener.press(KeyEvent { ..event, key: latin_name(event) }, commands)
  if shortcut == :squeeze { @grips[place_of(event)] = :squeeze }
  if shortcut == :wring { @grips[place_of(event)] = :wring }
  shortcut
}

// Returns the grip that this ends.
fn Keyboard.release(edit self, event: KeyEvent) -> Grip? { @grips.swap_remove(place_of(event)) }

// A key that types a character outside ASCII goes by the letter in its place on a US keyboard.
fn latin_name(event: KeyEvent) -> Text {
  if event.key.bytes.all(byte => byte < 128) { return event.key }
  letter = event.code.strip_prefix("Key") else return event.key
  letter.lower_ascii()
}

// A keyboard on the screen may not say where its keys are.
fn place_of(event: KeyEvent) -> Text {
  if event.code.is_empty() { event.key.lower_ascii() } else { event.code }
}

var keyboard = Keyboard {}

pub fn down(event: KeyEvent) {
  if event.repeat { return }
  if event.key is "Alt" | "AltGraph" | "Meta" { release_held_keys() }
  shortcut = @keyboard.press(event) else return
  match shortcut {
    :squeeze => play.begin_grip(:squeeze)
    :wring => play.begin_grip(:wring)
    :next => play.choose_next()
    :river => play.send_donkey()
  }
}

// While one of those is down, a key may come up under another name, or not be heard at all.
fn release_held_keys() {
  for grip in [Grip.squeeze, Grip.wring] { play.end_grip(grip) }
  for arrow in Arrow.all { play.arrow_up(arrow) }
}

pub fn down_on_picture(event: KeyEvent) {
  if event.alt or event.ctrl or event.meta { return }
  if arrow_of(event) is some(arrow) {
    play.arrow_down(arrow)
  } else if event.key == " " {
    play.put_down()
  } else {
    return
  }

  event.prevent_default()
}

pub fn up(event: KeyEvent) {
  if arrow_of(event) is some(arrow) { play.arrow_up(arrow) }
  if @keyboard.release(event) is some(grip) { play.end_grip(grip) }
}

fn arrow_of(event: KeyEvent) -> Arrow? { Arrow.all.first_where(arrow => arrow.key == event.key) }
