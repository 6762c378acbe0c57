// Choosing a road.
import icons { Icon }
import widgets/tabs
import ../rules/routes { RoadNumber, festival_roads }
import ../state/game

const numbers: List<RoadNumber> = List.filled_by(festival_roads, at => at + 1)

pub view RoadTabs() {
  <tabs.Tabs
    id="roads"
    aria-label="Roads"
    items={numbers}
    selected={game.number}
    on.select={game.go_to(value)}
  >
    view label(number) {
      <span class="sr-only">"Road "</span>
      "{number}"
      if game.progress.attempt(number).is_won {
        <span class="won"><Icon name={icons.check}/><span class="sr-only">" won"</span></span>
      }
    }
  </tabs.Tabs>
}

pub view NextRoad() {
  <button class="next" on.click={game.go_to(game.number + 1)}>
    "Next road"<Icon name={icons.arrow_right}/>
  </button>
}
