// Dragging a card. A sortable board does the dragging, but it drops a card in the nearest gap,
// however far off the pointer is. So this hears the pointer first, and asks drops.stet what to do.
import browser
import extra/sortable
import extra/sortable/dragging { Point }
import ../words { letter }
import ./drops
import ./game

// A board can't be told to call off a drag, and would announce a move. So it's thrown away, and
// this numbers the one that's in use. The view that has the helper takes it as its key.
pub var board_number = 0

pub helper card_hand() {
  // The pointer that holds the card. Another finger may come and go meanwhile.
  var holder = 0
  var is_called_off = false

  pub live board = sortable.board(
    [game.wheel.mounted()],
    mounted => mounted.id,
    mounted => "wedge {letter(mounted.id)}",
    flow: :across,
    on.move: if not @is_called_off { game.place(value.id, value.to.index) },
  )

  // Call this when the row is mounted. The listeners last as long as it does.
  pub fn listen() {
    window.on_pointerdown(event => press(event), capture: true)
    window.on_pointerup(event => let_go(event), capture: true)
  }

  fn press(event: browser.PointerEvent) {
    if not @board.is_pressed { @holder = event.pointer_id }
  }

  fn let_go(event: browser.PointerEvent) {
    if not @board.is_pressed or event.pointer_id != @holder { return }
    id = @board.planned?.id else return
    match drops.of_card(Point { x: event.client_x, y: event.client_y }) {
      :to_gap => {}  // The board makes this move.
      :to_pile => {
        game.remove(id)
        call_off()
      }
      :astray => call_off()
    }
  }

  fn call_off() {
    @is_called_off = true
    @board_number += 1
  }
}
