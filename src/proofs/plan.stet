// The terms in which the steps of a plan describe their deliveries.
part of plan

spec fn times_given(deliveries: [Delivery], index: Int) -> Int {
  deliveries.count(delivery => delivery.value is :given(given) and given == index)
}

spec fn has_distinct_slots(deliveries: [Delivery]) -> Bool {
  every later in 0..deliveries.size {
    every earlier in 0..later { deliveries[earlier].slot != deliveries[later].slot }
  }
}

// Whether this passes the old value of a changed default, for a parameter that has none of the
// slots.
spec fn is_old_default(change: Change, slots: [Slot], delivery: Delivery) -> Bool {
  delivery.value is :default(source)
    and delivery.slot is :named(name)
    and any was in change.before.parameters {
      not slots.has(:named(was.name))
        and was.default == :literal(source)
        and is_same_parameter(change, was.name, name)
        and any now in change.after.parameters { now.name == name and now.default != was.default }
    }
}

spec fn has_required(signature: Signature, deliveries: [Delivery]) -> Bool {
  every parameter in signature.parameters {
    parameter.default is not none
      or any delivery in deliveries { delivery.slot == :named(parameter.name) }
  }
}

spec fn is_forced(signature: Signature, deliveries: [Delivery], position: Int) -> Bool {
  any delivery in deliveries { forces_position(signature, delivery.slot, position) }
}

// Whether this position has to be filled, though nothing is delivered to it, and has this default.
spec fn is_gap(
  signature: Signature,
  deliveries: [Delivery],
  position: Int,
  default: Default,
) -> Bool {
  signature.parameters.get(position) is some(parameter)
    and parameter.kind != :keyword_only
    and parameter.default == default
    and is_forced(signature, deliveries, position)
    and every delivery in deliveries { delivery.slot != :named(parameter.name) }
}

spec fn adds_only_gaps(signature: Signature, deliveries: [Delivery], planned: [Planned]) -> Bool {
  every position, done in planned {
    (any delivery in deliveries {
      delivery.value == done.value and reaches(signature, position, done.passing, delivery.slot)
    })
      or (done.passing == :positional
        and done.value is :default(source)
        and is_gap(signature, deliveries, position, :literal(source)))
  }
}

spec fn is_changed_default(change: Change, call: [Argument], delivery: Delivery) -> Bool {
  delivery.value is :default(source) and any now in change.after.parameters {
    delivery.slot == :named(now.name)
      and is_due(change, call, now, :literal(source))
      and now.default != :literal(source)
  }
}

// Whether these are a valid call's arguments, in order, and then the changed defaults that it
// relied on.
spec fn lists_what_is_due(change: Change, call: [Argument], deliveries: [Delivery]) -> Bool {
  fits(change.before, as_passed(call))
    and call.size <= deliveries.size
    and (every index in 0..call.size {
      deliveries[index].value is :given(given)
        and given == index
        and belongs(change, call, index, deliveries[index].slot)
    })
    and (every at in call.size..deliveries.size {
      is_changed_default(change, call, deliveries[at])
    })
    and every slot: Slot {
      if must_pass(change, call, slot) {
        any delivery in deliveries { delivery.slot == slot }
      }
    }
}

// A gap's parameter is new, or else was left out and has the default that it had.
proof fn gap_needs_default(
  change: Change,
  call: [Argument],
  deliveries: [Delivery],
  position: Int,
  default: Default,
) {
  require lists_what_is_due(change, call, deliveries),
    is_gap(change.after, deliveries, position, default)
  claim needs_default(change, call, position, default)

  now = change.after.parameters[position]
  prove not must_pass(change, call, :named(now.name))
  if change.before.parameters.first_where(was => is_same_parameter(change, was.name, now.name))
      is some(was) {
    prove every index in 0..call.size { not belongs(change, call, index, :named(now.name)) }
    prove is_left_out(change, call, was.name)
    prove was.default is some(value) and is_due(change, call, now, value)
  }

  prove is_due(change, call, now, default)
  prove every delivery in deliveries { must_pass(change, call, delivery.slot) }
  prove needs_position(change, call, position)
}

proof fn nothing_is_made_up(
  change: Change,
  call: [Argument],
  deliveries: [Delivery],
  planned: [Planned],
) {
  require lists_what_is_due(change, call, deliveries),
    adds_only_gaps(change.after, deliveries, planned)
  claim every position, done in planned { is_accounted_for(change, call, position, done) } by {
    if done.value is :default(source)
        and is_gap(change.after, deliveries, position, :literal(source)) {
      gap_needs_default(change, call, deliveries, position, :literal(source))
    }
  }
}

proof fn old_defaults_are_due(change: Change, call: [Argument], deliveries: [Delivery]) {
  require lists_what_is_due(change, call, deliveries)
  claim every was in change.before.parameters {
    every now in change.after.parameters {
      if is_left_out(change, call, was.name)
          and is_same_parameter(change, was.name, now.name)
          and now.default != was.default {
        was.default is some(:literal(source))
          and deliveries.has(Delivery { value: :default(source), slot: :named(now.name) })
      }
    }
  } by {
    prove was.default is some(value) and is_due(change, call, now, value)
    prove must_pass(change, call, :named(now.name))
    prove every index in 0..call.size { not belongs(change, call, index, :named(now.name)) }
  }
}
