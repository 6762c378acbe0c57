import icons { Icon }
import widgets/shortcuts
import widgets/tabs
import widgets/toasts
import widgets/tooltips
import ./state/game
import ./state/roll_control
import ./state/showing
import ./state/sound
import ./state/speaker { Speaker, WebAudio }
import ./views/help { Help }
import ./views/roads { RoadTabs }
import ./views/stage { Stage }
import ./views/workshop { Workshop }

// Nothing else saves. The first four each call one of the proved methods of Progress, and the last
// only saves whether the sound is on.
claim never uses Storage.set except [
  game.go_to,
  game.keep,
  game.count_ride,
  game.count_tip,
  sound.toggle,
]

// Every ride is started by the function that checks whether its press may roll.
claim never uses showing.roll except [roll_control.act]

// Every note goes through the function that checks whether the page is muted.
claim never uses Speaker.play except [sound.play_note]

with Speaker = WebAudio {}

view Page() {
  var keys = shortcuts.Listener()

  <div
    class="page dark"
    on.keydown={if @keys.press(event, help.commands) is some(id) { help.run(id, event) }}
  >
    <header>
      <h1>"Wheels for a Bumpy Road"</h1>
      <RoadTabs/>
      <SoundButton/>
      <HelpButton/>
    </header>
    <main>
      <UnreadableSave/>
      <tabs.Panel id="roads">
        <Stage/>
        // Each road gets a new one, so that no click or card's drag ends on another's wheel.
        <Workshop key={game.number}/>
      </tabs.Panel>
    </main>
    <toasts.ToastList/>
    <tooltips.Tooltips/>
  </div>
}

// This is about the save that the page opened on, so it stays after the next one has replaced it.
view UnreadableSave() {
  var is_shown = game.is_save_unreadable

  if not @is_shown { return }
  <div class="alert warning" role="alert">
    <p>"Your saved progress couldn't be read, so the game has started afresh."</p>
    <button class="ghost icon small" aria-label="Dismiss" on.click={@is_shown = false}>
      <Icon name={icons.x}/>
    </button>
  </div>
}

view SoundButton() {
  label = if sound.is_on { "Mute" } else { "Unmute" }

  <button class="ghost icon" aria-label={label} data-tip={label} on.click={sound.toggle()}>
    <Icon name={if sound.is_on { icons.volume_2 } else { icons.volume_x }}/>
  </button>
}

view HelpButton() {
  var is_open = false

  <button
    class="ghost icon"
    aria-label="How to play"
    data-tip="How to play"
    on.click={@is_open = true}
  >
    <Icon name={icons.circle_question_mark}/>
  </button>
  if @is_open { <Help on.close={@is_open = false}/> }
}
