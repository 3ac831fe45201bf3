// The bar that's on every screen, which keeps the count of due calls in sight.
import icons { Icon }
import widgets/tabs
import ../chime
import ../dispatch
import ../screens { Screen }
import ./help
import ./start_dialog

pub view TopBar() {
  <header class="top dark">
    <h1><Icon name={icons.flame}/>"Ten Mark"</h1>
    <tabs.Tabs
      id="screens"
      aria-label="Screens"
      items={Screen.all}
      selected={screens.current}
      on.select={screens.show(value)}
    >
      view label(screen) {
        {screen.label}
        if screen == :board and dispatch.due_count > 0 {
          <span class="due-count">"{dispatch.due_count} due"</span>
        }
      }
    </tabs.Tabs>
    <div class="tools">
      <SoundSwitch/>
      <Tool label="Undo" disabled={not dispatch.can_undo} on.click={dispatch.undo_change()}>
        <Icon name={icons.undo_2}/>
      </Tool>
      <Tool label="Redo" disabled={not dispatch.can_redo} on.click={dispatch.redo_change()}>
        <Icon name={icons.redo_2}/>
      </Tool>
      <Tool label="How it works" on.click={help.open()}>
        <Icon name={icons.circle_question_mark}/>
      </Tool>
    </div>
    <button class="new-incident" on.click={start_dialog.open()}>
      <Icon name={icons.plus}/>"New incident"
    </button>
  </header>
}

view SoundSwitch() {
  live label = if chime.is_on { "Sound on" } else { "Sound off" }

  <button class="ghost sound" aria-label={@label} on.click={chime.toggle()}>
    // Each ring draws the speaker afresh, which makes it pulse.
    <span class="speaker" key={chime.times_rung} data-rung={chime.times_rung}>
      if chime.is_on { <Icon name={icons.volume_2}/> } else { <Icon name={icons.volume_x}/> }
    </span>
    <span class="wide-only">{@label}</span>
  </button>
}

view Tool(label: Str, children: view(), ...button) {
  <button class="ghost icon" aria-label={label} data-tip={label} ...>children()</button>
}
