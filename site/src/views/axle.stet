// The wheel's wedges in a row, in the order that they meet the road.
import icons { Icon }
import extra/sortable
import ../rules/blame { blamed_wedges }
import ../rules/wedge { Wedge }
import ../state/card_hand
import ../state/game
import ../state/showing
import ../state/wheelwright
import ../state/zones { Zone }
import ../words { letter }
import ./tip { TipRow }
import ./wedge_picture { WedgePicture }

pub view Axle() {
  <section id="axle" class="axle" data-zone={Zone.axle.name} tabindex="-1">
    <header>
      <h2>"On the axle " <small>"In the order that they meet the road."</small></h2>
      <TipRow/>
      <button
        class="ghost small"
        disabled={not game.history.can_undo()}
        on.click={game.undo_step()}
      >
        <Icon name={icons.undo_2}/>"Undo"
      </button>
      <button
        class="ghost small"
        disabled={not game.history.can_redo()}
        on.click={game.redo_step()}
      >
        <Icon name={icons.redo_2}/>"Redo"
      </button>
      <button class="ghost small" disabled={game.wheel.slots.is_empty()} on.click={game.clear()}>
        <Icon name={icons.eraser}/>"Clear"
      </button>
    </header>
    if game.wheel.slots.is_empty() {
      <p class="bare">"The axle is bare. Add wedges from the pile until they total 360°."</p>
    } else {
      <Cards key={card_hand.board_number}/>
    }
  </section>
}

view Cards() {
  live hand = card_hand.card_hand()

  <sortable.Column
    board={@hand.board}
    index={0}
    label="Wedges on the axle"
    data-zone={Zone.cards.name}
    on.mount={@hand.listen()}
  >
    view row(mounted) { <Card id={mounted.id} wedge={mounted.wedge}/> }
  </sortable.Column>
}

view Card(id: Size, wedge: Wedge) {
  live is_ticked = wheelwright.ticked.has(id)
  live is_blamed = not @is_ticked
    and showing.lit_jolts.any(jolt => blamed_wedges(game.wheel.mounted(), jolt.rim).has(id))
  name = letter(id)

  <span class="name" class.blamed={@is_blamed}><b>{name}</b>" {wedge.span()}°"</span>
  if @is_ticked {
    <span class="tick"><Icon name={icons.check}/><span class="sr-only">"is right"</span></span>
  }
  <WedgePicture id={id} wedge={wedge}/>
  <div class="tools">
    <button class="ghost icon" aria-label="Flip {name}" data-tip="Flip" on.click={game.flip(id)}>
      <Icon name={icons.flip_vertical_2}/>
    </button>
    <button
      class="ghost icon"
      aria-label="Remove {name}"
      data-tip="Back to the pile"
      on.click={game.remove(id)}
    >
      <Icon name={icons.x}/>
    </button>
  </div>
}
