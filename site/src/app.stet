import browser
import ./play

view Page() {
  <main>
    <div class="toy">
      <header><h1>"The Donkey’s Sponges"</h1></header>
      <div class="stage">
        <canvas
          role="img"
          aria-label="Sponges, pools of colored water, a donkey and a river"
          on.mount={await play.animate(element)}
        ></canvas>
      </div>
    </div>
  </main>
}
