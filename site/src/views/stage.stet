// The road's name, and the picture of it.
import browser
import ../paint/street { paint_street }
import ../state/game
import ../words
import ./easel

pub view Stage() {
  live canvas = easel.easel()

  task paint {
    restart on @canvas.resizes, game.number, game.wheel.slots

    if @canvas.fresh_pen() is some(pen) { paint_street(pen, game.route.puzzle, game.wheel) }
  }

  <section class="stage">
    <header>
      <h2>{game.route.title}</h2>
      <p>{game.route.tip}</p>
      <span class="band">"Level band ±{words.length(game.route.puzzle.band)}"</span>
    </header>
    <canvas
      id="street"
      role="img"
      aria-label="The cart on the road"
      on.mount={@canvas.watch(element)}
    ></canvas>
  </section>
}
