// The road's name, and the picture of it.
import browser
import ../paint/street { Scene }
import ../state/game
import ../state/showing
import ../words
import ./easel
import ./report { Report }
import ./roads { PreviousMile }

// This is on the label for a mouse, and on the switch for the keyboard.
const chalk_tooltip = "Draw the road that each of your wedges would need"

pub view Stage() {
  var shows_chalk = false
  live canvas = easel.easel()
  live scene = Scene {
    puzzle: game.route.puzzle,
    wheel: game.wheel,
    playback: showing.playback,
    outdated: showing.outdated,
    shows_chalk: @shows_chalk,
  }

  task paint {
    restart on @canvas.resizes, @scene

    if @canvas.fresh_pen() is some(pen) { @scene.paint(pen) }
  }

  <section class="stage">
    <header>
      // It comes first, so that it stays under the pointer from one mile to the next.
      <PreviousMile/>
      <h2>{game.route.title}</h2>
      <p>{game.route.subtitle}</p>
      if game.attempt.is_won {
        <span class="score">{words.score(game.attempt)}</span>
      }
      <span class="band">"Level band ±{words.length(game.route.puzzle.band)}"</span>
      <label class="chalk" data-tip={chalk_tooltip}>
        <input type="checkbox" role="switch" data-tip={chalk_tooltip} checked={edit @shows_chalk}/>
        "Chalk hint"
      </label>
    </header>
    <canvas
      id="street"
      role="img"
      aria-label="The cart on the road"
      on.mount={@canvas.watch(element)}
    ></canvas>
    <Report/>
  </section>
}
