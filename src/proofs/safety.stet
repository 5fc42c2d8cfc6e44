// Why a Safety's table can stop at the number of rooms.
part of safety

spec fn is_safe_table(safe: [Integer], steps: [Step]) -> Bool {
  safe.size == supply(steps) + 1 and every waiting in 0..safe.size {
    safe[waiting].value() == total_from(waiting, steps, :nobody_refused)
  }
}

pub proof fn too_many_waiting(waiting: Int, steps: [Step]) {
  require waiting > supply(steps)
  decreases steps.size
  claim total_from(waiting, steps, :nobody_refused) == 0

  match steps.first() {
    some(:party(booking)) => {
      too_many_waiting(waiting + booking.size, steps[1..])
      too_many_waiting(waiting, steps[1..])
    }
    some(:rooms(rooms)) => too_many_waiting(max(waiting - rooms, 0), steps[1..])
    none => {}
  }
}

proof fn zero_past_end(safe: [Integer], steps: [Step]) {
  require is_safe_table(safe, steps)
  claim every waiting: Size {
    value_at(values(safe), waiting) == total_from(waiting, steps, :nobody_refused)
  } by {
    if waiting >= safe.size { too_many_waiting(waiting, steps) }
  }
}
