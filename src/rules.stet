// The terms that the claims about a call are stated in. None of them runs, and none calls the code
// that it judges.
import ./change { Change, is_same_parameter, means_the_same }
import ./plan { Argument, Planned, Refusal, Value }
import ./signature {
  Default, Parameter, Passing, Signature, Slot, fills, fits, forces_position, has_slot, reaches,
}

// Whether an argument of the old call belongs in this slot of the new signature.
pub spec fn belongs(change: Change, call: [Argument], index: Int, to: Slot) -> Bool {
  0 <= index < call.size and any from: Slot {
    reaches(change.before, index, call[index].passing, from) and means_the_same(change, from, to)
  }
}

pub spec fn is_left_out(change: Change, call: [Argument], name: Text) -> Bool {
  every index, argument in call {
    not reaches(change.before, index, argument.passing, :named(name))
  }
}

pub spec fn delivers(signature: Signature, planned: [Planned], value: Value, slot: Slot) -> Bool {
  any position, argument in planned {
    argument.value == value and reaches(signature, position, argument.passing, slot)
  }
}

pub spec fn as_passed(call: [Argument]) -> [Passing] { call.map(argument => argument.passing) }

pub spec fn passings(planned: [Planned]) -> [Passing] { planned.map(argument => argument.passing) }

pub spec fn has_keywords_last(planned: [Planned]) -> Bool {
  every later in 0..planned.size {
    every earlier in 0..later {
      if planned[later].passing == :positional { planned[earlier].passing == :positional }
    }
  }
}

pub spec fn order_matters(first: Argument, second: Argument) -> Bool {
  (first.effect == :runs_code and second.effect != :constant)
    or (second.effect == :runs_code and first.effect != :constant)
}

pub spec fn is_order_kept(call: [Argument], planned: [Planned]) -> Bool {
  every later in 0..planned.size {
    every earlier in 0..later {
      if planned[earlier].value is :given(a)
          and planned[later].value is :given(b)
          and b < a < call.size {
        not order_matters(call[a], call[b])
      }
    }
  }
}

pub spec fn is_new(change: Change, now: Parameter) -> Bool {
  every was in change.before.parameters { not is_same_parameter(change, was.name, now.name) }
}

// Whether this is the right value for a parameter of the new signature. That's the old default if
// the call left the parameter out, or its own default if it's new.
pub spec fn is_due(change: Change, call: [Argument], now: Parameter, value: Default) -> Bool {
  if is_new(change, now) { return now.default == value }
  any was in change.before.parameters {
    is_same_parameter(change, was.name, now.name)
      and is_left_out(change, call, was.name)
      and was.default == value
  }
}

// Whether the new call has to pass something here: an argument, or a default that has changed.
pub spec fn must_pass(change: Change, call: [Argument], slot: Slot) -> Bool {
  (any index in 0..call.size { belongs(change, call, index, slot) })
    or any now in change.after.parameters {
      slot == :named(now.name)
        and any value: Default { is_due(change, call, now, value) and now.default != value }
    }
}

// Whether the new call has to have a positional argument here.
pub spec fn needs_position(change: Change, call: [Argument], position: Int) -> Bool {
  any slot: Slot {
    must_pass(change, call, slot) and forces_position(change.after, slot, position)
  }
}

// Whether this default has to be written out for the new signature's parameter at this index,
// because it has changed or because its position can't be skipped.
pub spec fn needs_default(change: Change, call: [Argument], at: Int, value: Default) -> Bool {
  change.after.parameters.get(at) is some(now)
    and is_due(change, call, now, value)
    and (now.default != value or (now.kind != :keyword_only and needs_position(change, call, at)))
}

pub spec fn is_accounted_for(
  change: Change,
  call: [Argument],
  position: Int,
  planned: Planned,
) -> Bool {
  match planned.value {
    :given(index) => index < call.size
    :default(source) => any at, now in change.after.parameters {
      reaches(change.after, position, planned.passing, :named(now.name))
        and needs_default(change, call, at, :literal(source))
    }
  }
}

pub spec fn is_gone(change: Change, from: Slot) -> Bool {
  every to: Slot {
    not means_the_same(change, from, to) or not has_slot(change.after, to)
  }
}

pub spec fn belongs_at(change: Change, call: [Argument], index: Int, position: Int) -> Bool {
  any to: Slot {
    belongs(change, call, index, to) and reaches(change.after, position, :positional, to)
  }
}

// Whether an argument has to take a position that puts it ahead of one that it mustn't pass.
pub spec fn must_reorder(change: Change, call: [Argument]) -> Bool {
  any later in 0..call.size {
    any earlier in 0..later {
      order_matters(call[earlier], call[later]) and any position: Int {
        needs_position(change, call, position)
          and belongs_at(change, call, later, position)
          and every ahead in 0..position { not belongs_at(change, call, earlier, ahead) }
      }
    }
  }
}

pub spec fn is_justified(change: Change, call: [Argument], refusal: Refusal) -> Bool {
  match refusal {
    :misfit(_) => not fits(change.before, as_passed(call))
    :no_place(from) => fills(change.before, as_passed(call), from) and is_gone(change, from)
    :newly_required(name) => any now in change.after.parameters {
      now.name == name and now.default is none and is_new(change, now)
    }
    :default_is_code(name, source) => any at, now in change.after.parameters {
      now.name == name and needs_default(change, call, at, :expression(source))
    }
    :would_reorder => must_reorder(change, call)
  }
}

// Whether a call, just as it's written, means the same under the new signature as under the old.
pub spec fn is_unaffected(change: Change, call: [Argument]) -> Bool {
  keeps_meanings = every index, argument in call {
    any to: Slot {
      belongs(change, call, index, to) and reaches(change.after, index, argument.passing, to)
    }
  }

  keeps_defaults = every was in change.before.parameters {
    every now in change.after.parameters {
      if is_left_out(change, call, was.name) and is_same_parameter(change, was.name, now.name) {
        now.default == was.default
      }
    }
  }

  keeps_meanings and keeps_defaults and fits(change.after, as_passed(call))
}
