import icons { Icon }
import widgets/toasts
import widgets/tooltips
import ./views/board { Board }

view Page() {
  <div class="app">
    <header class="top dark">
      <h1><Icon name={icons.flame}/>"Ten Mark"</h1>
    </header>
    <main><Board/></main>
    <toasts.ToastList/>
    <tooltips.Tooltips/>
  </div>
}
