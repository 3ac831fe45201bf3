// How the page works: a welcome for the first visit, and a sheet of the rules and the keys.
import icons { Icon }
import storage
import widgets/dialog
import widgets/shortcuts
import ../dispatch
import ../keys
import ../rules/procedure { Kind }
import ./marks { KindMark }

var is_open = false

live welcomed = storage.slot("welcomed", false)

pub fn open() { @is_open = true }

// Its advice is about the first visit's incidents, and it has no place beside a real one.
pub view Welcome() {
  live applies = dispatch.desk.incidents.has(1) and not dispatch.has_live

  if @applies and not @welcomed.value {
    <aside class="welcome" aria-label="Welcome">
      <p>
        <b>"Every incident's timed calls, in one queue. "</b>
        "Try this practice shift: tick off each unit as it answers, join #3 into #1 (they're the same fire), then upgrade it to a second alarm."
      </p>
      <button
        class="ghost icon small"
        aria-label="Hide this welcome"
        on.click={@welcomed.set(true)}
      >
        <Icon name={icons.x}/>
      </button>
    </aside>
  }
}

pub view HelpDialog() {
  if @is_open {
    <dialog.Dialog class="roomy" aria-label="How it works" on.close={@is_open = false}>
      // With the focus on Close, a short window would open scrolled to the end.
      <h2 autofocus tabindex="-1">"How it works"</h2>
      <div class="halves">
        <section>
          <h3 class="eyebrow">"The rules"</h3>
          <ul class="rules">
            <li>
              "Emergency traffic comes first, then moving a crew after a join, then a mayday's other calls, then safety, routine calls and courtesy. Live incidents go ahead of practice."
            </li>
            <li>"A roll call closes only when every unit assigned has answered."</li>
            <li>"A late notice never pushes back the next one."</li>
            <li>"An upgrade adds only the steps that an incident lacks."</li>
            <li>"A join keeps the earlier start and the sooner of each deadline."</li>
          </ul>
          <h3 class="eyebrow">"The marks"</h3>
          <ul class="legend">
            for kind in Kind.all {
              <li>
                <KindMark kind={kind}/>{kind.label}<small class="muted">{kind.rank.name}</small>
              </li>
            }
          </ul>
        </section>
        <section>
          <h3 class="eyebrow">"The keys"</h3>
          <shortcuts.Sheet commands={keys.commands}/>
          <p class="muted">"When the first call is a roll call, 1 to 9 tick off its units."</p>
        </section>
      </div>
      <NoAnswerHelp/>
      <MaydayHelp/>
      <p class="muted">
        "Everything stays in this browser. The procedures that come with the page are only examples, and it's no replacement for your center's own system."
      </p>
      <footer><button on.click={@is_open = false}>"Close"</button></footer>
    </dialog.Dialog>
  }
}

view NoAnswerHelp() {
  <section id="no-answer-help">
    <h3 class="eyebrow">"No answer"</h3>
    <ul class="rules">
      <li>
        "If nobody answers a notice, a utility call or a courtesy call, press No answer. It waits under Coming up, and is due again in 3 minutes, or at its next regular time if it repeats and that's sooner. Call now brings it back at once."
      </li>
      <li>
        "It chimes when it returns, is late only from then, and shows how often it has been tried. Done resets that count, and a join keeps the higher one. Each press is logged, and Undo takes one back."
      </li>
      <li>
        "Roll calls, safety checks, Move crew, a mayday's calls and held calls have no such button."
      </li>
    </ul>
  </section>
}

view MaydayHelp() {
  <section>
    <h3 class="eyebrow">"Maydays"</h3>
    <ul class="rules">
      <li>
        <b>"Declaring. "</b>
        "Press Mayday on the incident, and pick the unit or Unknown. That takes back the answers to its open roll calls. A banner shows the mayday until it's cleared, even after a reload."
      </li>
      <li>
        <b>"Its calls. "</b>
        "Emergency traffic and the Mayday roll call are due at once, and Mayday time every 5 minutes. A tick on the Mayday roll call, or taking one back, counts on the incident's other open roll calls, but not the other way round."
      </li>
      <li>
        <b>"Declaring again "</b>
        "adds that unit, takes back the answers and brings back the first two calls. The mayday's clock runs on."
      </li>
      <li>
        <b>"Holding. "</b>
        "Notices, utility calls and courtesy calls on its channel wait under Held, for every incident of its mode. They keep their deadlines, and return when no mayday holds that channel. Phone calls are never held."
      </li>
      <li>
        <b>"While it lasts, "</b>
        "the incident can't be ended or joined into another, and a unit in trouble can't be released. Another report can be joined into it. Move crew leaves out a unit in trouble at any incident of its mode until the mayday is cleared, and once it's Done it doesn't come back for that unit. While its own mayday names no unit, it tells any unit in trouble to stay."
      </li>
      <li>
        <b>"Clearing. "</b>
        "Close the Mayday roll call, and then press Clear mayday in the banner. The log has each declaration, the calls and how long it lasted. Undo and Redo ask before they remove a live mayday or a unit in trouble."
      </li>
    </ul>
  </section>
}
