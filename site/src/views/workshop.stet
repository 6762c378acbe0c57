// Where the wheel is assembled.
import browser
import widgets/toasts
import ../paint/bench { paint_bench }
import ../state/game
import ../state/trial
import ../words { letter }
import ./axle { Axle }
import ./easel
import ./wedge_picture { WedgePicture }

pub view Workshop() {
  <div class="workshop">
    <Bench/>
    <div class="shelves">
      <Axle/>
      <Pile/>
    </div>
  </div>
}

view Bench() {
  live canvas = easel.easel()

  task paint {
    restart on @canvas.resizes, game.wheel, trial.lit_jolts

    if @canvas.fresh_pen() is some(pen) { paint_bench(pen, game.wheel, trial.playback) }
  }

  <figure class="bench">
    <canvas
      id="bench"
      role="img"
      aria-label="Your wheel"
      on.mount={@canvas.watch(element)}
    ></canvas>
    <figcaption class.whole={game.wheel.gap() == 0}>{words.fullness(game.wheel)}</figcaption>
  </figure>
}

// A wedge that's on the wheel keeps its place in the pile, so that the others don't shift about.
view Pile() {
  <section>
    <h2>"The pile " <small>"Click a wedge to add it."</small></h2>
    <div class="pile">
      for id, wedge in game.wheel.wedges key id {
        <button
          class="plain"
          class.too-wide={not game.wheel.can_add(id)}
          disabled={game.wheel.has(id)}
          aria-label="Add {letter(id)}"
          on.click={add(id)}
        >
          <WedgePicture id={id} wedge={wedge}/>
          <span><b>{letter(id)}</b>" {wedge.span()}°"</span>
        </button>
      }
    </div>
  </section>
}

fn add(id: Size) {
  if game.wheel.can_add(id) {
    game.place(id, game.wheel.slots.size)
  } else {
    toasts.show(words.too_wide(game.wheel, id))
  }
}
