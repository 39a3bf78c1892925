// The keyboard. The letters work anywhere on the page, and the arrows while the picture has the
// focus, so that they still scroll the page otherwise.
import widgets/shortcuts { Command }
import ./controls { Arrow }
import ./play
import ./sponge { Grip }

pub type Shortcut = squeeze | wring | next | river

pub const commands: List<Command<Shortcut>> = [
  Command { id: Shortcut.squeeze, label: "Squeeze, for as long as it’s held", keys: "s" },
  Command { id: Shortcut.wring, label: "Wring, for as long as it’s held", keys: "w" },
  Command { id: Shortcut.next, label: "Choose the next sponge", keys: "n" },
  Command { id: Shortcut.river, label: "Send the donkey to the river", keys: "r" },
]

var listener = shortcuts.Listener()

pub fn down(event: KeyEvent) {
  if event.repeat { return }
  if event.key is "Alt" | "AltGraph" | "Meta" { release_held_keys() }
  shortcut = @listener.press(event, commands) else return
  match shortcut {
    :squeeze => play.begin_grip(:squeeze)
    :wring => play.begin_grip(:wring)
    :next => play.choose_next()
    :river => play.send_donkey()
  }
}

// While one of those is down, a key may come up under another name, or not be heard at all.
fn release_held_keys() {
  for grip in [Grip.squeeze, Grip.wring] { play.end_grip(grip) }
  for arrow in Arrow.all { play.arrow_up(arrow) }
}

pub fn down_on_picture(event: KeyEvent) {
  if event.alt or event.ctrl or event.meta { return }
  if arrow_of(event) is some(arrow) {
    play.arrow_down(arrow)
  } else if event.key == " " {
    play.put_down()
  } else {
    return
  }

  event.prevent_default()
}

// Shift may have gone down since the key did, so this takes either case.
pub fn up(event: KeyEvent) {
  if arrow_of(event) is some(arrow) { play.arrow_up(arrow) }
  if event.key is "s" | "S" { play.end_grip(:squeeze) }
  if event.key is "w" | "W" { play.end_grip(:wring) }
}

fn arrow_of(event: KeyEvent) -> Arrow? { Arrow.all.first_where(arrow => arrow.key == event.key) }
