// The terms that the claims about a call are stated in. None of them runs, and none calls the code
// that it judges.
import ./change { Change, means_the_same }
import ./plan { Argument, Planned, Value }
import ./signature { Passing, Signature, Slot, reaches }

// Whether an argument of the old call belongs in this slot of the new signature.
pub spec fn belongs(change: Change, call: [Argument], index: Int, to: Slot) -> Bool {
  0 <= index < call.size and any from: Slot {
    reaches(change.before, index, call[index].passing, from) and means_the_same(change, from, to)
  }
}

pub spec fn is_left_out(change: Change, call: [Argument], name: Text) -> Bool {
  every index, argument in call {
    not reaches(change.before, index, argument.passing, :named(name))
  }
}

pub spec fn delivers(signature: Signature, planned: [Planned], value: Value, slot: Slot) -> Bool {
  any position, argument in planned {
    argument.value == value and reaches(signature, position, argument.passing, slot)
  }
}

pub spec fn passings(planned: [Planned]) -> [Passing] { planned.map(argument => argument.passing) }

pub spec fn has_keywords_last(planned: [Planned]) -> Bool {
  every later in 0..planned.size {
    every earlier in 0..later {
      if planned[later].passing == :positional { planned[earlier].passing == :positional }
    }
  }
}

pub spec fn is_order_kept(call: [Argument], planned: [Planned]) -> Bool {
  every later in 0..planned.size {
    every earlier in 0..later {
      if planned[earlier].value is :given(a)
          and planned[later].value is :given(b)
          and b < a < call.size {
        (call[a].effect != :runs_code or call[b].effect == :constant)
          and (call[b].effect != :runs_code or call[a].effect == :constant)
      }
    }
  }
}
