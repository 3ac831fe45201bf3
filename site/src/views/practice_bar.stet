// The controls of the practice clock, which show while a practice incident is open.
import icons { Icon }
import ../clocks
import ../dispatch
import ../rules/clock { Speed }
import ./marks { ModeBadge }

pub view PracticeBar() {
  live next_wait = dispatch.upcoming.first_where(call => call.mode == :practice)?.wait

  <section class="practice-bar" aria-label="Practice">
    <p>
      <ModeBadge mode={:practice}/>
      <span class="state">
        match clocks.practice_speed {
          :paused => "The practice clock is paused."
          :real => "The practice clock is running."
          :fast => "The practice clock is running ten times as fast."
        }
      </span>
    </p>
    <div class="segmented" role="group" aria-label="Practice speed">
      for speed in Speed.all {
        <button
          class="small"
          aria-pressed={speed == clocks.practice_speed}
          on.click={clocks.set_practice_speed(speed)}
        >
          {speed.label}
        </button>
      }
    </div>
    <button
      class="small"
      disabled={@next_wait is none}
      on.click={if @next_wait is some(wait) { clocks.skip_practice(wait) }}
    >
      <Icon name={icons.skip_forward}/>"Skip to next call"
    </button>
    <button
      class="small ghost"
      aria-label="Clear practice"
      on.click={dispatch.send(:clear_practice)}
    >
      "Clear"<span class="wide-only">"practice"</span>
    </button>
  </section>
}
