// The center's saved state, what follows from it, and the one way to change it.
import storage
import widgets/toasts
import ./clocks
import ./rules/center { Center }
import ./rules/desk { Order }
import ./rules/queue
import ./rules/samples

live store = storage.slot("center", Center.for_first_visit())

pub live procedures = @store.value.procedures
pub live channels = @store.value.channels()
pub live units = @store.value.units()
pub live log = @store.value.log
pub live desk = @store.value.desk
pub live has_practice = @desk.incidents.any((_, incident) => incident.mode == :practice)
pub live prompts = @desk.prompts(clocks.now)
pub live due_count = @prompts.count(it => it.is_due())
pub live actions = queue.actions(@prompts)

pub live upcoming =
  @prompts.filter(it => not it.is_due()).sorted_by(it => (it.wait, Int(it.step.kind.rank)))

// Returns false, having told the dispatcher why, if the rules refuse the order.
pub fn send(order: Order) -> ignorable Bool {
  now = clocks.read_now()
  @store.change(center => center.carry_out(order, now)) catch refusal {
    toasts.show(refusal.message, kind: :warning)
    return false
  }

  true
}

pub fn add_practice_shift() {
  clocks.set_practice_speed(:paused)
  now = clocks.read_now()
  @store.change(center => samples.add_practice_shift(edit center.desk, now))
}
