import icons { Icon }
import widgets/dialog
import widgets/toasts
import widgets/tooltips
import ./views/board { Board }
import ./views/start_dialog { StartDialog }

view Page() {
  <div class="app">
    <header class="top dark">
      <h1><Icon name={icons.flame}/>"Ten Mark"</h1>
      <button class="new-incident end" on.click={start_dialog.open()}>
        <Icon name={icons.plus}/>"New incident"
      </button>
    </header>
    <main><Board/></main>
    <StartDialog/>
    <dialog.ConfirmDialog/>
    <toasts.ToastList/>
    <tooltips.Tooltips/>
  </div>
}
