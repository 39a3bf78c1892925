import browser
import icons { Icon }
import widgets/shortcuts
import widgets/toasts
import ./census { Census }
import ./donkey
import ./keys
import ./play
import ./progress { NextHint, ThingsToTry }
import ./toolbar { Toolbar }
import ./words

view Page() {
  <main class="light" on.keydown={keys.down(event)} on.keyup={keys.up(event)}>
    <div class="toy">
      <header>
        <h1>"The Donkey’s Sponges"</h1>
        <NextHint/>
      </header>
      <Stage/>
      <Toolbar/>
    </div>
    <div class="below">
      <ThingsToTry/>
      <Fable/>
      <Census/>
    </div>
    <toasts.ToastList/>
  </main>
}

view Stage() {
  live load = words.kilograms(play.world.donkey.load)
  live knees = donkey.knees_under(play.world.donkey.load).name

  <div class="stage">
    <canvas
      role="img"
      aria-label="Sponges, sacks of salt, pools and a river. The donkey carries {@load}, and his knees are {@knees}."
      tabindex="0"
      class.can-grab={play.is_over_body}
      class.grabbing={play.is_pressing}
      on.mount={await play.animate(element)}
      on.pointerdown={play.pointer_down(event)}
      on.pointermove={play.pointer_move(event)}
      on.pointerup={play.pointer_up(event)}
      on.pointercancel={play.pointer_up(event)}
      on.contextmenu.prevent={}
      on.keydown={keys.down_on_picture(event)}
    ></canvas>
    if play.camera.has_more_left() {
      <button class="icon look left" aria-label="Look left" on.click={play.look(-1.0)}>
        <Icon name={icons.chevron_left}/>
      </button>
    }
    if play.camera.has_more_right() {
      <button class="icon look right" aria-label="Look right" on.click={play.look(1.0)}>
        <Icon name={icons.chevron_right}/>
      </button>
    }
  </div>
}

view Fable() {
  <section class="fable">
    <h2>"The fable"</h2>
    <p>
      "A donkey with a load of salt slipped in a river. The salt melted away, and he trotted home "
      "light. So the next day he lay down in the river on purpose. But that day, he was carrying "
      "sponges."
    </p>
    <h2>"How to play"</h2>
    <p>
      "Drag a sponge or a sack to carry it, and let go at a peg to hang it up. Squeeze and Wring "
      "work on the sponge that you touched last. Sponges with small holes suck hardest. The sacks "
      "hang on the tree over the river, and their salt melts in any water that they touch. "
      "While the donkey is home, Fill the sacks gets all the salt back, and keeps your colors."
    </p>
    <shortcuts.Sheet commands={keys.commands}/>
    <p>"While the picture has the focus, the arrow keys carry the chosen one and Space lets go."</p>
  </section>
}
