// The terms in which the steps of a plan describe their deliveries, and the lemmas that lead from
// those to the plan's own claims.
part of plan

spec fn times_given(deliveries: [Delivery], index: Int) -> Int {
  deliveries.count(delivery => delivery.value is :given(given) and given == index)
}

spec fn has_distinct_slots(deliveries: [Delivery]) -> Bool {
  every later in 0..deliveries.size {
    every earlier in 0..later { deliveries[earlier].slot != deliveries[later].slot }
  }
}

// Whether a call that filled these slots relied on this default, which the parameter that now has
// this name lacks.
spec fn relied_on(change: Change, slots: [Slot], name: Str, default: Default) -> Bool {
  any was in change.before.parameters {
    not slots.has(:named(was.name))
      and was.default == default
      and is_same_parameter(change, was.name, name)
      and any now in change.after.parameters { now.name == name and now.default != default }
  }
}

spec fn is_old_default(change: Change, slots: [Slot], delivery: Delivery) -> Bool {
  delivery.value is :default(source)
    and delivery.slot is :named(name)
    and relied_on(change, slots, name, :literal(source))
}

spec fn has_required(signature: Signature, deliveries: [Delivery]) -> Bool {
  every parameter in signature.parameters {
    parameter.default is not none
      or any delivery in deliveries { delivery.slot == :named(parameter.name) }
  }
}

spec fn is_forced(signature: Signature, deliveries: [Delivery], position: Int) -> Bool {
  any delivery in deliveries { forces_position(signature, delivery.slot, position) }
}

// Whether this position has to be filled, though nothing is delivered to it, and has this default.
spec fn is_gap(
  signature: Signature,
  deliveries: [Delivery],
  position: Int,
  default: Default,
) -> Bool {
  signature.parameters.get(position) is some(parameter)
    and parameter.kind != :keyword_only
    and parameter.default == default
    and is_forced(signature, deliveries, position)
    and every delivery in deliveries { delivery.slot != :named(parameter.name) }
}

spec fn adds_only_gaps(signature: Signature, deliveries: [Delivery], planned: [Planned]) -> Bool {
  every position, done in planned {
    (any delivery in deliveries {
      delivery.value == done.value and reaches(signature, position, done.passing, delivery.slot)
    })
      or (done.passing == :positional
        and done.value is :default(source)
        and is_gap(signature, deliveries, position, :literal(source)))
  }
}

spec fn is_changed_default(change: Change, call: [Argument], delivery: Delivery) -> Bool {
  delivery.value is :default(source) and any now in change.after.parameters {
    delivery.slot == :named(now.name)
      and is_due(change, call, now, :literal(source))
      and now.default != :literal(source)
  }
}

// Whether these are a valid call's arguments, in order, and then the changed defaults that it
// relied on.
spec fn lists_what_is_due(change: Change, call: [Argument], deliveries: [Delivery]) -> Bool {
  fits(change.before, as_passed(call))
    and call.size <= deliveries.size
    and (every index in 0..call.size {
      deliveries[index].value is :given(given)
        and given == index
        and belongs(change, call, index, deliveries[index].slot)
    })
    and (every at in call.size..deliveries.size {
      is_changed_default(change, call, deliveries[at])
    })
    and every slot: Slot {
      if must_pass(change, call, slot) {
        any delivery in deliveries { delivery.slot == slot }
      }
    }
}

spec fn is_in_call_order(deliveries: [Delivery]) -> Bool {
  every later in 0..deliveries.size {
    every earlier in 0..later {
      not is_swapped(deliveries[earlier].value, deliveries[later].value)
    }
  }
}

spec fn is_swapped(first: Value, second: Value) -> Bool {
  first is :given(a) and second is :given(b) and b < a
}

spec fn moves_only_if_forced(
  signature: Signature,
  deliveries: [Delivery],
  planned: [Planned],
) -> Bool {
  every later in 0..planned.size {
    every earlier in 0..later {
      if is_swapped(planned[earlier].value, planned[later].value) {
        planned[earlier].passing == :positional and is_forced(signature, deliveries, earlier)
      }
    }
  }
}

spec fn overtakes_only_if_forced(
  signature: Signature,
  deliveries: [Delivery],
  planned: [Planned],
  pending: [Delivery],
) -> Bool {
  every position, done in planned {
    every due in pending {
      if is_swapped(done.value, due.value) {
        done.passing == :positional and is_forced(signature, deliveries, position)
      }
    }
  }
}

// Whether what goes to *args fills it from the start, with no gaps.
spec fn has_every_extra(deliveries: [Delivery]) -> Bool {
  every last in deliveries {
    if last.slot is :extra_position(count) {
      every index in 0..count {
        any delivery in deliveries { delivery.slot == :extra_position(index) }
      }
    }
  }
}

spec fn is_none_before(signature: Signature, pending: [Delivery], position: Int) -> Bool {
  every due in pending {
    every earlier in 0..position { not reaches(signature, earlier, :positional, due.slot) }
  }
}

spec fn are_in_range(signature: Signature, call: [Argument], deliveries: [Delivery]) -> Bool {
  every delivery in deliveries {
    has_slot(signature, delivery.slot) and if delivery.value is :given(index) { index < call.size }
  }
}

// A gap's parameter is new, or else was left out and has the default that it had.
proof fn gap_needs_default(
  change: Change,
  call: [Argument],
  deliveries: [Delivery],
  position: Int,
  default: Default,
) {
  require lists_what_is_due(change, call, deliveries),
    is_gap(change.after, deliveries, position, default)
  claim needs_default(change, call, position, default)

  now = change.after.parameters[position]
  prove not must_pass(change, call, :named(now.name))
  if change.before.parameters.first_where(was => is_same_parameter(change, was.name, now.name))
      is some(was) {
    prove every index in 0..call.size { not belongs(change, call, index, :named(now.name)) }
    prove is_left_out(change, call, was.name)
    prove was.default is some(value) and is_due(change, call, now, value)
  }

  prove is_due(change, call, now, default)
  prove every delivery in deliveries { must_pass(change, call, delivery.slot) }
  prove needs_position(change, call, position)
}

proof fn nothing_is_made_up(
  change: Change,
  call: [Argument],
  deliveries: [Delivery],
  planned: [Planned],
) {
  require lists_what_is_due(change, call, deliveries),
    adds_only_gaps(change.after, deliveries, planned)
  claim every position, done in planned { is_accounted_for(change, call, position, done) } by {
    if done.value is :default(source)
        and is_gap(change.after, deliveries, position, :literal(source)) {
      gap_needs_default(change, call, deliveries, position, :literal(source))
    }
  }
}

proof fn old_defaults_are_due(change: Change, call: [Argument], deliveries: [Delivery]) {
  require lists_what_is_due(change, call, deliveries)
  claim every was in change.before.parameters {
    every now in change.after.parameters {
      if is_left_out(change, call, was.name)
          and is_same_parameter(change, was.name, now.name)
          and now.default != was.default {
        was.default is some(:literal(source))
          and deliveries.has(Delivery { value: :default(source), slot: :named(now.name) })
      }
    }
  } by {
    prove was.default is some(value) and is_due(change, call, now, value)
    prove must_pass(change, call, :named(now.name))
    prove every index in 0..call.size { not belongs(change, call, index, :named(now.name)) }
  }
}

proof fn refusals_are_justified(change: Change, call: [Argument], deliveries: [Delivery]) {
  require lists_what_is_due(change, call, deliveries)
  claim every at, now in change.after.parameters {
    if now.default is some(default) and is_gap(change.after, deliveries, at, default) {
      needs_default(change, call, at, default)
    }
  } by {
    if now.default is some(default) { gap_needs_default(change, call, deliveries, at, default) }
  }

  claim every now in change.after.parameters {
    if now.default is none and not is_new(change, now) {
      any delivery in deliveries { delivery.slot == :named(now.name) }
    }
  } by {
    if change.before.parameters.first_where(was => is_same_parameter(change, was.name, now.name))
        is some(was) {
      prove if is_left_out(change, call, was.name) {
        was.default is some(value) and is_due(change, call, now, value)
      }

      prove must_pass(change, call, :named(now.name))
    }
  }
}

proof fn moves_are_unavoidable(
  change: Change,
  call: [Argument],
  deliveries: [Delivery],
  planned: [Planned],
) {
  require lists_what_is_due(change, call, deliveries), planned.size <= Int.max_value()
  require adds_only_gaps(change.after, deliveries, planned),
    moves_only_if_forced(change.after, deliveries, planned)
  require has_keywords_last(planned), fills_none_twice(change.after, passings(planned))
  claim is_order_kept(call, planned) or must_reorder(change, call)

  prove every later in 0..planned.size {
    every earlier in 0..later {
      if planned[earlier].value is :given(a)
          and planned[later].value is :given(b)
          and b < a < call.size
          and order_matters(call[a], call[b]) {
        must_reorder(change, call)
      }
    }
  } by {
    if planned[earlier].value is :given(a) and planned[later].value is :given(b) {
      prove needs_position(change, call, earlier)
      prove belongs_at(change, call, a, earlier)  // This is the argument that had to move ahead.

      prove every ahead in 0..earlier { not belongs_at(change, call, b, ahead) } by {
        prove passings(planned)[ahead] == :positional
          and passings(planned)[later] == planned[later].passing
      }
    }
  }
}

proof fn extras_have_no_gaps(change: Change, call: [Argument], deliveries: [Delivery]) {
  require every at in 1..call.size {
    call[at].passing != :positional or call[at - 1].passing == :positional
  }

  require lists_what_is_due(change, call, deliveries)
  claim has_every_extra(deliveries)
}

proof fn gap_is_a_parameter(
  signature: Signature,
  deliveries: [Delivery],
  position: Int,
  slot: Slot,
) {
  require has_every_extra(deliveries), is_forced(signature, deliveries, position)
  require reaches(signature, position, :positional, slot)
  require every delivery in deliveries { delivery.slot != slot }
  claim slot is :named(_)

  if deliveries.first_where(last => forces_position(signature, last.slot, position)) is some(last)
      and slot is :extra_position(index) {
    prove any delivery in deliveries { delivery.slot == :extra_position(index) }
  }
}

// A slot that has no keyword, and none of the positions so far, has this position or a later one.
proof fn lies_ahead(signature: Signature, slot: Slot, position: Size) {
  require has_slot(signature, slot), signature.keyword_for(slot) is none
  require every earlier in 0..position { not reaches(signature, earlier, :positional, slot) }
  claim forces_position(signature, slot, position)

  if slot is :extra_position(index) {
    prove reaches(signature, position_count(signature) + index, :positional, slot)
  }
}
