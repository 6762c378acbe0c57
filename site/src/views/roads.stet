// Choosing a road.
import icons { Icon }
import widgets/tabs
import ../rules/routes { RoadNumber, festival_roads }
import ../state/game

// The last tab stands for every mile of the open road.
const open_road = festival_roads + 1
const numbers: List<RoadNumber> = List.filled_by(open_road, at => at + 1)

pub view RoadTabs() {
  <tabs.Tabs
    id="roads"
    aria-label="Roads"
    items={numbers}
    selected={min(game.number, open_road)}
    on.select={game.go_to(
      if value == open_road { game.progress.first_unwon(open_road) } else { value }
    )}
  >
    view label(number) {
      if number == open_road {
        <Icon name={icons.infinity}/>
        <span class="sr-only">"Open road"</span>
      } else {
        <FestivalLabel number={number}/>
      }
    }
  </tabs.Tabs>
}

view FestivalLabel(number: RoadNumber) {
  <span class="sr-only">"Road "</span>
  "{number}"
  if game.progress.attempt(number).is_won {
    <span class="won"><Icon name={icons.check}/><span class="sr-only">" won"</span></span>
  }
}

pub view PreviousMile() {
  if game.number < open_road { return }
  <button
    class="previous quiet small"
    disabled={game.number == open_road}
    on.click={game.go_to(game.number - 1)}
  >
    <Icon name={icons.arrow_left}/>"Previous mile"
  </button>
}

pub view NextRoad() {
  <button class="next" on.click={game.go_to(game.number + 1)}>
    "Next road"<Icon name={icons.arrow_right}/>
  </button>
}
