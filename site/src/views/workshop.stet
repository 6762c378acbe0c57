// Where the wheel is assembled.
import browser
import ../paint/bench { paint_bench }
import ../state/game
import ../state/hand
import ../state/showing
import ../state/zones { Zone }
import ../words { letter }
import ./axle { Axle }
import ./easel
import ./wedge_picture { WedgePicture }

pub view Workshop() {
  <div class="workshop" on.touchmove={if hand.held is not none { event.prevent_default() }}>
    <Bench/>
    <div class="shelves">
      <Axle/>
      <Pile/>
    </div>
    <HeldWedge/>
  </div>
}

// The row of cards offers all of this to a keyboard and a screen reader.
view Bench() {
  live canvas = easel.easel()

  task paint {
    restart on @canvas.resizes, hand.preview, hand.held, showing.lit_jolts

    playback = if hand.held is none { showing.playback } else { none }
    if @canvas.fresh_pen() is some(pen) { paint_bench(pen, hand.preview, playback) }
  }

  <figure class="bench">
    <canvas
      id="bench"
      role="presentation"
      data-zone={Zone.bench.name}
      on.mount={@canvas.watch(element)}
      on.pointerdown={hand.press_bench(event)}
      on.click={hand.click_bench()}
    ></canvas>
    <figcaption class.whole={game.wheel.gap() == 0}>{words.fullness(game.wheel)}</figcaption>
  </figure>
}

// A wedge that's on the wheel keeps its place in the pile, so that the others don't shift about.
view Pile() {
  <section>
    <h2>"The pile " <small>"Click a wedge to add it, or drag it onto the wheel."</small></h2>
    <div class="pile" data-zone={Zone.pile.name}>
      for id, wedge in game.wheel.wedges key id {
        <button
          class="plain"
          class.too-wide={not game.wheel.can_add(id)}
          disabled={game.wheel.has(id)}
          aria-label="Add {letter(id)}"
          on.click={hand.click_pile(id, event)}
          on.pointerdown={hand.press_pile(id, event)}
        >
          <WedgePicture id={id} wedge={wedge}/>
          <span><b>{letter(id)}</b>" {wedge.span()}°"</span>
        </button>
      }
    </div>
  </section>
}

view HeldWedge() {
  id = hand.held?.id else return
  slot = game.wheel.as_it_lies(id)

  <div class="held" style.left="{hand.pointer.x}px" style.top="{hand.pointer.y}px">
    <WedgePicture id={id} wedge={game.wheel.wedge_in(slot)}/>
  </div>
}
