// All that a dispatch center saves, as one value.
import json { Json }
import ./clock { Clocks }
import ./desk { Desk }
import ./procedure { Procedure }
import ./samples

pub data Center { procedures: List<Procedure>, desk: Desk }
pub Center is Json

pub fn Center.for_first_visit() -> Center {
  var desk = Desk()
  samples.add_practice_shift(edit desk, Clocks { wall: 0, practice: 0 }) catch _ {
    panic("the practice shift breaks a rule")
  }

  Center { procedures: samples.procedures(), desk }
}
