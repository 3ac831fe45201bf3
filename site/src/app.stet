// Ten Mark: a fire dispatcher's timed prompts. This is the frame round the screens.
import icons { Icon }
import widgets/dialog
import widgets/tabs
import widgets/toasts
import widgets/tooltips
import ./dispatch
import ./views/board { Board }
import ./views/log_screen { LogScreen }
import ./views/procedures_screen { ProceduresScreen }
import ./views/start_dialog { StartDialog }

table Screen | label: Str {
  board      | "Board"
  procedures | "Procedures"
  log        | "Log"
}

var screen = Screen.board

view Page() {
  <div class="app">
    <TopBar/>
    <main>
      if dispatch.is_unreadable {
        <p class="alert danger" role="alert">
          "What this browser had saved can't be read, so the page has started over. Start any live incidents again."
        </p>
      }
      <tabs.Panel id="screens">
        match @screen {
          :board => <Board/>
          :procedures => <ProceduresScreen/>
          :log => <LogScreen/>
        }
      </tabs.Panel>
    </main>
    <StartDialog on.start={@screen = :board}/>
    <dialog.ConfirmDialog/>
    <toasts.ToastList/>
    <tooltips.Tooltips/>
  </div>
}

view TopBar() {
  <header class="top dark">
    <h1><Icon name={icons.flame}/>"Ten Mark"</h1>
    <tabs.Tabs
      id="screens"
      aria-label="Screens"
      items={Screen.all}
      selected={@screen}
      on.select={@screen = value}
    >
      view label(each_screen) {
        {each_screen.label}
        if each_screen == :board and dispatch.due_count > 0 {
          <span class="due-count">"{dispatch.due_count} due"</span>
        }
      }
    </tabs.Tabs>
    <div class="tools end">
      <button
        class="ghost icon"
        aria-label="Undo"
        data-tip="Undo"
        disabled={not dispatch.can_undo}
        on.click={dispatch.undo_change()}
      >
        <Icon name={icons.undo_2}/>
      </button>
      <button
        class="ghost icon"
        aria-label="Redo"
        data-tip="Redo"
        disabled={not dispatch.can_redo}
        on.click={dispatch.redo_change()}
      >
        <Icon name={icons.redo_2}/>
      </button>
    </div>
    <button class="new-incident" on.click={start_dialog.open()}>
      <Icon name={icons.plus}/>"New incident"
    </button>
  </header>
}
