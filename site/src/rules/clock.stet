// Live incidents run on the wall clock. Practice has a clock of its own, which can be paused, sped
// up and skipped ahead without touching a real deadline.
import ./incident { Mode }

pub data Clocks { wall: Int, practice: Int }

pub fn Clocks.now(self, mode: Mode) -> Int {
  claim result == time_at(mode, self)

  match mode {
    :live => @wall
    :practice => @practice
  }
}

// Claims say this and not `now`, so that a slip there isn't in them too.
pub spec fn time_at(mode: Mode, clocks: Clocks) -> Int {
  if mode == :live { clocks.wall } else { clocks.practice }
}

pub table Speed | label: Str | rate: Int {
  paused        | "Pause"    | 0
  real          | "1×"       | 1
  fast          | "10×"      | 10
}

// It read `reading` when the wall clock read `set_at`, so it needn't be saved at every tick.
pub data PracticeClock { reading: Int, set_at: Int, speed: Speed }

pub fn PracticeClock.at(self, wall: Int) -> Int { @reading + max(0, wall - @set_at) * @speed.rate }

pub fn PracticeClock.set_speed(edit self, speed: Speed, wall: Int) {
  claim @speed == speed and @at(wall) == old @at(wall)

  self = PracticeClock { reading: @at(wall), set_at: wall, speed }
}

pub fn PracticeClock.skip(edit self, seconds: Int, wall: Int) {
  claim @speed == old @speed and @at(wall) == old @at(wall) + seconds

  self = PracticeClock { reading: @at(wall) + seconds, set_at: wall, speed: @speed }
}

test "the practice clock keeps its place through a change of speed" {
  var clock = PracticeClock { reading: 100, set_at: 0, speed: :paused }
  clock.set_speed(:fast, 50)
  expect clock.at(53) == 130
  clock.set_speed(:real, 53)
  clock.skip(60, 55)
  expect clock.at(56) == 193
}

test "the practice clock waits if the computer's is set back" {
  expect PracticeClock { reading: 100, set_at: 50, speed: :fast }.at(20) == 100
}
