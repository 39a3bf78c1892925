// The buttons under the picture, and what they'd act on.
import icons { Icon }
import widgets/shortcuts { KeyCaps }
import ./body { part_count }
import ./ledger { full_sack }
import ./play
import ./pore { Grain, open_space }
import ./sound
import ./sponge { Grip }
import ./tint
import ./words

pub view Toolbar() {
  <div class="toolbar">
    <Chosen/>
    <div class="grips">
      <GripButton grip={:squeeze} label="Squeeze" keys="s">
        <Icon name={icons.fold_vertical}/>
      </GripButton>
      <GripButton grip={:wring} label="Wring" keys="w"><Icon name={icons.tornado}/></GripButton>
    </div>
    <div class="errands">
      <button disabled={play.world.donkey.errand != :resting} on.click={play.send_donkey()}>
        <Icon name={icons.footprints}/>
        "To the river!"
      </button>
      <button
        class="ghost"
        disabled={play.world.in_pool(:bowl).water == 0}
        on.click={play.empty_bowl()}
      >
        "Empty the bowl"
      </button>
      // There's no click from a finger while another is holding a sack.
      <button
        class="ghost"
        disabled={not play.world.can_fill_sacks()}
        on.click={play.fill_sacks()}
        on.pointerup={if event.touch and play.is_pressing { play.fill_sacks() }}
      >
        "Fill the sacks"
      </button>
      <button class="ghost" on.click={play.start_again()}>"Start again"</button>
      <button
        class="ghost icon"
        aria-label="Sound"
        aria-pressed={sound.is_on}
        on.click={sound.toggle()}
      >
        <Icon name={if sound.is_on { icons.volume_2 } else { icons.volume_x }}/>
      </button>
    </div>
  </div>
}

view Chosen() {
  live chosen = play.world.bodies[play.world.chosen]
  live weight = words.kilograms(@chosen.weight())

  <div class="chosen">
    match @chosen.kind {
      :sponge(sponge) => <ChosenSponge grain={sponge.grain} weight={@weight}/>
      :sack(_) => <ChosenSack salt={@chosen.salt} weight={@weight}/>
    }
  </div>
}

view ChosenSponge(grain: Grain, weight: Str) {
  live held = play.world.in_body(play.world.chosen)
  live color = tint.of_liquid(@held)

  <div class="gauge {grain.name}" aria-hidden="true">
    <div
      style.height="{@held.water * 100 / (part_count * open_space)}%"
      style.background-color="rgb({@color.red.round()} {@color.green.round()} {@color.blue.round()})"
    ></div>
  </div>
  <div>
    <strong>"{grain.label} sponge, {weight}"</strong>
    <small>{words.wetness(@held)}</small>
  </div>
}

view ChosenSack(salt: Int, weight: Str) {
  <div class="gauge sack" aria-hidden="true">
    <div style.height="{salt * 100 / full_sack}%"></div>
  </div>
  <div>
    <strong>"Salt sack, {weight}"</strong>
    <small>{words.fullness(salt)}</small>
  </div>
}

// It grips for as long as it's held. The empty on.pointermove makes it hear the pointer lift, even
// if that has slid off the button.
view GripButton(grip: Grip, label: Str, keys: shortcuts.Keys, children: view()) {
  <button
    class="primary"
    class.gripping={play.world.grip == grip}
    aria-label={label}
    on.pointerdown={if event.button == 0 { play.begin_grip(grip) }}
    on.pointermove={}
    on.pointerup={play.end_grip(grip)}
    on.pointercancel={play.end_grip(grip)}
    on.contextmenu.prevent={}
    on.click={if event.click_count == 0 { play.tap(grip) }}
  >
    children()
    {label}
    <KeyCaps keys={keys}/>
  </button>
}
