// How the page works: a welcome for the first visit, and a sheet of the rules and the keys.
import icons { Icon }
import storage
import widgets/dialog
import widgets/shortcuts
import ../dispatch
import ../keys
import ../rules/procedure { Kind }
import ./marks { KindMark }

var is_open = false

live welcomed = storage.slot("welcomed", false)

pub fn open() { @is_open = true }

// Its advice is about the first visit's incidents, and it has no place beside a real one.
pub view Welcome() {
  live applies = dispatch.desk.incidents.has(1) and not dispatch.has_live

  if @applies and not @welcomed.value {
    <aside class="welcome" aria-label="Welcome">
      <p>
        <b>"Every incident's timed calls, in one queue. "</b>
        "Try this practice shift: tick off each unit as it answers, join #3 into #1 (they're the same fire), then upgrade it to a second alarm."
      </p>
      <button
        class="ghost icon small"
        aria-label="Hide this welcome"
        on.click={@welcomed.set(true)}
      >
        <Icon name={icons.x}/>
      </button>
    </aside>
  }
}

pub view HelpDialog() {
  if @is_open {
    <dialog.Dialog class="roomy" aria-label="How it works" on.close={@is_open = false}>
      <h2>"How it works"</h2>
      <div class="halves">
        <section>
          <h3 class="eyebrow">"The rules"</h3>
          <ul class="rules">
            <li>
              "Moving a crew after a join comes first, then safety, then routine calls, then courtesy. Live incidents go ahead of practice."
            </li>
            <li>"A roll call closes only when every unit assigned has answered."</li>
            <li>"A late notice never pushes back the next one."</li>
            <li>"An upgrade adds only the steps that an incident lacks."</li>
            <li>"A join keeps the earlier start and the sooner of each deadline."</li>
          </ul>
          <h3 class="eyebrow">"The marks"</h3>
          <ul class="legend">
            for kind in Kind.all {
              <li>
                <KindMark kind={kind}/>{kind.label}<small class="muted">{kind.rank.name}</small>
              </li>
            }
          </ul>
        </section>
        <section>
          <h3 class="eyebrow">"The keys"</h3>
          <shortcuts.Sheet commands={keys.commands}/>
          <p class="muted">"When the first call is a roll call, 1 to 9 tick off its units."</p>
        </section>
      </div>
      <p class="muted">
        "Everything stays in this browser. The procedures that come with the page are only examples, and it's no replacement for your center's own system."
      </p>
      <footer><button on.click={@is_open = false}>"Close"</button></footer>
    </dialog.Dialog>
  }
}
