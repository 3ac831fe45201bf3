// Ten Mark: a fire dispatcher's timed prompts. This is the frame round the screens.
import icons { Icon }
import widgets/dialog
import widgets/tabs
import widgets/toasts
import widgets/tooltips
import ./dispatch
import ./views/board { Board }
import ./views/log_screen { LogScreen }
import ./views/start_dialog { StartDialog }

table Screen | label: Str {
  board      | "Board"
  log        | "Log"
}

var screen = Screen.board

view Page() {
  <div class="app">
    <TopBar/>
    <main>
      <tabs.Panel id="screens">
        match @screen {
          :board => <Board/>
          :log => <LogScreen/>
        }
      </tabs.Panel>
    </main>
    <StartDialog on.start={@screen = :board}/>
    <dialog.ConfirmDialog/>
    <toasts.ToastList/>
    <tooltips.Tooltips/>
  </div>
}

view TopBar() {
  <header class="top dark">
    <h1><Icon name={icons.flame}/>"Ten Mark"</h1>
    <tabs.Tabs
      id="screens"
      aria-label="Screens"
      items={Screen.all}
      selected={@screen}
      on.select={@screen = value}
    >
      view label(each_screen) {
        {each_screen.label}
        if each_screen == :board and dispatch.due_count > 0 {
          <span class="due-count">"{dispatch.due_count} due"</span>
        }
      }
    </tabs.Tabs>
    <button class="new-incident end" on.click={start_dialog.open()}>
      <Icon name={icons.plus}/>"New incident"
    </button>
  </header>
}
