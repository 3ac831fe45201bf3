// Ten Mark: a fire dispatcher's timed prompts. This is the frame round the screens.
import widgets/dialog
import widgets/tabs
import widgets/toasts
import widgets/tooltips
import ./clocks
import ./dispatch
import ./keys
import ./rules/center { Center }
import ./rules/desk { Desk }
import ./rules/samples
import ./rules/wording
import ./screens
import ./views/board { Board }
import ./views/crew
import ./views/help { HelpDialog }
import ./views/join_dialog
import ./views/log_screen { LogScreen }
import ./views/mayday_banner { MaydayBanners }
import ./views/procedures_screen { ProceduresScreen }
import ./views/start_dialog { StartDialog }
import ./views/top_bar { TopBar }

// Whichever control sends it, an order is timed by a reading of the clocks that was taken for it.
claim before Center.carry_out(_, _, now) { clocks.read_now returned now }
claim never uses Center.carry_out except [dispatch.send]

// Only the practice shift, which is back-dated, and a join's preview go to the desk directly.
claim never uses Desk.carry_out except [
  Center.carry_out,
  samples.add_practice_shift,
  join_dialog.joined,
]

// Ending an incident or a mayday takes a yes, and so does releasing a unit that a roll call is
// waiting for.
claim before dispatch.send(order) {
  match order {
    :end(_) | :clear_mayday(_) => dialog.confirm returned true
    :release(number, unit) =>
      crew.is_missing(number, unit) returned false or dialog.confirm returned true
    else => true
  }
}

// Nothing that's typed can release a unit. Every release has made that check, even one that got a
// yes, and only a unit's own × makes it.
claim before dispatch.send(order) {
  if order is :release(number, unit) { crew.is_missing(number, unit) returned _ }
}

claim never uses crew.is_missing except [crew.Chip]

// An Undo or a Redo takes a yes if it would stop a live roll call from waiting for a unit.
claim before dispatch.restore(version, known) {
  dialog.confirm returned true
    or (any Desk.forgotten_by(desk, next, now) returned units {
      units.is_empty()
        and desk == known.desk
        and next == version.center.desk
        and clocks.read_now returned now
    })
}

// And so does one that would remove a live mayday, or one of its units in trouble.
claim before dispatch.restore(version, known) {
  dialog.confirm returned true
    or (any Desk.maydays_lost_by(desk, next) returned numbers {
      numbers.is_empty() and desk == known.desk and next == version.center.desk
    })
}

view Page() {
  <div on.keydown={keys.press(event)}>
    <Announcement/>
    <div class="masthead"><TopBar/><MaydayBanners/></div>
    <main>
      if dispatch.is_unreadable {
        <p class="alert danger" role="alert">
          "What this browser had saved can't be read, so the page has started over. Start any live incidents again."
        </p>
      }
      <tabs.Panel id="screens">
        match screens.current {
          :board => <Board/>
          :procedures => <ProceduresScreen/>
          :log => <LogScreen/>
        }
      </tabs.Panel>
    </main>
    <StartDialog/>
    <HelpDialog/>
    <dialog.ConfirmDialog/>
    <toasts.ToastList/>
    <tooltips.Tooltips/>
  </div>
}

// The next action in a few words, for a tab that's in the background and for a screen reader.
view Announcement() {
  live headline = dispatch.actions.first().map(next => wording.headline(next.lead()))

  <title>
    {if @headline is some(text) { "({dispatch.due_count}) {text}" } else { "Ten Mark" }}
  </title>
  <p class="sr-only" role="status">{@headline else "No call is due."}</p>
}
