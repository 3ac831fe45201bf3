// The wall clock and the practice clock, as the page sees them.
import json { Json }
import storage
import ./rules/clock { Clocks, PracticeClock, Speed }

data Saved { clock: PracticeClock }
Saved is Json

// It starts paused, so that a first visit can be read at leisure.
live practice = storage.slot("practice-clock", Saved {
  clock: PracticeClock { reading: 0, set_at: 0, speed: :paused },
})

var wall = Clock.now().seconds()

pub live now = Clocks { wall: @wall, practice: @practice.value.clock.at(@wall) }
pub live practice_speed = @practice.value.clock.speed

task tick {
  loop {
    await sleep(Duration.from_ms(1000 - Clock.now().ms().floor_mod(1000)))
    @wall = Clock.now().seconds()
  }
}

// A browser may hold up the ticks of a tab that's hidden, so a change reads the time afresh.
pub fn read_now() -> Clocks {
  claim last Clock.now returned moment and result.wall == moment.seconds()
  claim result.practice == @practice.value.clock.at(result.wall)

  @wall = Clock.now().seconds()
  @now
}

pub fn set_practice_speed(speed: Speed) {
  moment = read_now().wall
  @practice.change(saved => saved.clock.set_speed(speed, moment))
}

pub fn skip_practice(seconds: Int) {
  moment = read_now().wall
  @practice.change(saved => saved.clock.skip(seconds, moment))
}
