// Which discoveries have been made on this visit, and the views that show them.
import icons { Icon }
import widgets/toasts
import ./discoveries { Discovery }
import ./world { World }

var found = Set<Discovery>()

pub fn watch(world: World) {
  for discovery in Discovery.all {
    if @found.has(discovery) or not discoveries.is_shown(discovery, world) { continue }
    @found.add(discovery)
    toasts.show("You did it: {discovery.title}!", kind: :success, duration: 3s)
  }
}

pub view NextHint() {
  <p class="hint" role="status">
    if Discovery.all.first_where(discovery => not @found.has(discovery)) is some(next) {
      <strong>"{next.title}. "</strong>
      {next.hint}
    } else {
      <strong>"You’ve found them all. "</strong>
      "What color can you make the river?"
    }
  </p>
  <a class="score" href="#things-to-try">
    <Icon name={icons.star}/>
    "{@found.size} of {Discovery.all.size}"
  </a>
}

pub view ThingsToTry() {
  <section id="things-to-try">
    <h2>"Things to try"</h2>
    <ul class="discoveries">
      for discovery in Discovery.all {
        <li class.found={@found.has(discovery)}>
          <Icon name={icons.star}/>
          <div>
            <strong>{discovery.title}</strong>
            if @found.has(discovery) { <span class="sr-only">" (done)"</span> }
            <p>{discovery.hint}</p>
          </div>
        </li>
      }
    </ul>
  </section>
}
