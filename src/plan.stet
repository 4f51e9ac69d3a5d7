// Decides which arguments a call passes under the new signature, how, and in what order.
//
// Arguments stay in the order they were written, and get a keyword where their position no longer
// fits. They only move when the new signature takes one of them by position alone.
part proofs/plan

import ./change { Change, is_same_parameter, means_the_same }
import ./rules {
  as_passed, belongs, belongs_at, delivers, has_keywords_last, is_accounted_for, is_due, is_gone,
  is_justified, is_left_out, is_new, is_order_kept, must_pass, must_reorder, needs_default,
  needs_position, order_matters, passings,
}
import ./signature {
  Default, Misfit, Passing, Signature, Slot, fills_none_twice, fits, forces_position, has_slot,
  has_slot_for_each, position_count, reaches,
}

// What evaluating an argument does. Whatever isn't a literal or a plain variable may run code.
pub type Effect = constant | reads_variable | runs_code

pub data Argument { passing: Passing, effect: Effect }

// What an argument of the new call holds: one of the old call's, or a default's Python source.
pub type Value = given(Size) | default(Text)
pub data Planned { value: Value, passing: Passing }

pub type Refusal =
  | misfit(Misfit)  // The call doesn't bind under the old signature.
  | no_place(Slot)
  | newly_required(Text)
  | default_is_code(name: Text, source: Text)
  | would_reorder

// A value, and the slot of the new signature that it has to reach.
data Delivery { value: Value, slot: Slot }

// A variable counts too, since the other argument's code might assign to it.
table can_trade_places(first: Effect, second: Effect) -> Bool {
  :constant       | _               => true
  _               | :constant       => true
  :reads_variable | :reads_variable => true
  _               | _               => false
}

pub fn plan(change: Change, call: [Argument]) -> List<Planned> {
  // Python's grammar allows no positional argument straight after a keyword.
  require every at in 1..call.size {
    call[at].passing != :positional or call[at - 1].passing is not :keyword(_)
  }

  // **Same meaning.** Every argument reaches the parameter with the same meaning as before.
  claim if succeeds {
    every index in 0..call.size {
      any to: Slot {
        belongs(change, call, index, to) and delivers(change.after, result, :given(index), to)
      }
    }
  }

  // **Nothing lost or doubled.** Each argument is still evaluated exactly once.
  claim if succeeds {
    every index in 0..call.size { result.count(planned => planned.value == :given(index)) == 1 }
  }

  // **Old defaults.** A parameter that was left out still has its default, or is passed it.
  claim if succeeds {
    every was in change.before.parameters {
      every now in change.after.parameters {
        if is_left_out(change, call, was.name)
            and is_same_parameter(change, was.name, now.name)
            and now.default != was.default {
          was.default is some(:literal(source))
            and delivers(change.after, result, :default(source), :named(now.name))
        }
      }
    }
  }

  // **Nothing made up.** Whatever else is passed is a default, with the right value and a reason.
  claim if succeeds {
    every position, planned in result { is_accounted_for(change, call, position, planned) }
  }

  // **Python accepts it.** It fits the new signature, and has no positional argument after a
  // keyword.
  claim if succeeds { fits(change.after, passings(result)) }
  claim if succeeds { has_keywords_last(result) }

  // **Order kept.** An argument that may run code only ever trades places with a constant.
  claim if succeeds { is_order_kept(call, result) }

  // **Unknown lists.** There's no plan for a call that unpacks one.
  claim if call.any(argument => argument.passing == :unpacked) { fails }

  // **No needless refusal.** Every call gets a plan, unless the reason that's given is true of it.
  claim if fails refusal { is_justified(change, call, refusal) }
  claim never panics
  claim terminates

  deliveries = what_is_due(change, call)
  proof extras_have_no_gaps(change, call, deliveries)
  proof refusals_are_justified(change, call, deliveries)
  check_required(change.after, deliveries)
  planned = arrange(change.after, call, deliveries)
  proof nothing_is_made_up(change, call, deliveries, planned)
  proof moves_are_unavoidable(change, call, deliveries, planned)
  if not keeps_order(call, planned) { fail Refusal.would_reorder }
  proof old_defaults_are_due(change, call, deliveries)
  planned
}

fn what_is_due(change: Change, call: [Argument]) -> List<Delivery> {
  claim if succeeds { lists_what_is_due(change, call, result) }
  claim if fails refusal { is_justified(change, call, refusal) }
  claim if succeeds { has_distinct_slots(result) }
  claim if succeeds {
    every delivery in result { has_slot(change.after, delivery.slot) }
  }

  slots = change.before.bind(call.map(argument => argument.passing)) catch misfit {
    fail Refusal.misfit(misfit)
  }

  given_values(change, slots) + old_defaults(change, slots)
}

fn given_values(change: Change, slots: [Slot]) -> List<Delivery> {
  proved require every slot in slots { has_slot(change.before, slot) }
  claim if fails refusal {
    refusal is :no_place(from) and slots.has(from) and is_gone(change, from)
  }

  claim if succeeds {
    every delivery in result { has_slot(change.after, delivery.slot) }
  }

  claim if succeeds {
    result.size == slots.size and every index, delivery in result {
      delivery.value == :given(index) and means_the_same(change, slots[index], delivery.slot)
    }
  }

  claim if succeeds {
    every index in 0..slots.size { times_given(result, index) == 1 }
  }

  var deliveries = List<Delivery>()
  for index, from in slots {
    slot = change.new_slot(from) else fail Refusal.no_place(from)
    deliveries.push(Delivery { value: :given(index), slot })
  }

  deliveries
}

// The changed defaults that a call relied on, if it filled only these slots.
fn old_defaults(change: Change, slots: [Slot]) -> List<Delivery> {
  claim if fails refusal {
    refusal is :default_is_code(name, source)
      and relied_on(change, slots, name, :expression(source))
  }

  claim if succeeds {
    every delivery in result { is_old_default(change, slots, delivery) }
  }

  claim if succeeds { has_distinct_slots(result) }

  claim if succeeds {
    every parameter in change.before.parameters {
      if not slots.has(:named(parameter.name))
          and change.changed_default(parameter) is some(changed) {
        changed.old_value is :literal(source)
          and result.has(Delivery { value: :default(source), slot: :named(changed.name) })
      }
    }
  }

  var deliveries = List<Delivery>()
  for at, parameter in change.before.parameters {
    invariant every delivery in deliveries {
      any earlier in 0..at {
        means_the_same(change, :named(change.before.parameters[earlier].name), delivery.slot)
      }
    }

    if slots.has(:named(parameter.name)) { continue }
    changed = change.changed_default(parameter) else continue
    value = written_out(changed.name, changed.old_value)
    deliveries.push(Delivery { value, slot: :named(changed.name) })
  }

  deliveries
}

fn written_out(name: Str, default: Default) -> Value {
  match default {
    :literal(source) => :default(source)
    :expression(source) => fail Refusal.default_is_code(name, source)
  }
}

fn check_required(signature: Signature, deliveries: [Delivery]) {
  claim succeeds == has_required(signature, deliveries)

  for parameter in signature.parameters {
    is_passed = deliveries.any(delivery => delivery.slot == :named(parameter.name))
    if parameter.default is none and not is_passed { fail Refusal.newly_required(parameter.name) }
  }
}

// Fills positions for as long as something needs or prefers one, and passes the rest by keyword.
fn arrange(signature: Signature, call: [Argument], deliveries: [Delivery]) -> List<Planned> {
  proved require has_distinct_slots(deliveries), has_required(signature, deliveries)
  proved require are_in_range(signature, call, deliveries)
  proved require is_in_call_order(deliveries), has_every_extra(deliveries)
  claim if fails refusal {
    refusal is :default_is_code(name, source) and any at, parameter in signature.parameters {
      parameter.name == name and is_gap(signature, deliveries, at, :expression(source))
    }
  }

  claim if succeeds { moves_only_if_forced(signature, deliveries, result) }
  claim if succeeds { adds_only_gaps(signature, deliveries, result) }
  claim if succeeds {
    has_keywords_last(result) and fits(signature, passings(result))
  }

  claim if succeeds {
    every delivery in deliveries { delivers(signature, result, delivery.value, delivery.slot) }
  }

  claim if succeeds {
    every index in 0..call.size {
      result.count(planned => planned.value == :given(index)) == times_given(deliveries, index)
    }
  }

  claim never panics
  claim terminates

  var planned = List<Planned>(), pending = copy deliveries
  while wants_position(signature, call, pending, planned.size) {
    invariant every done in planned { done.passing == :positional }
    invariant has_slot_for_each(signature, passings(planned))

    invariant adds_only_gaps(signature, deliveries, planned)
    invariant every due in pending { deliveries.has(due) }
    invariant has_distinct_slots(pending) and is_in_call_order(pending)
    invariant moves_only_if_forced(signature, deliveries, planned)
    invariant overtakes_only_if_forced(signature, deliveries, planned, pending)
    invariant is_none_before(signature, pending, planned.size)

    invariant every delivery in deliveries {
      pending.has(delivery) or delivers(signature, planned, delivery.value, delivery.slot)
    }

    invariant every index in 0..call.size {
      planned.count(done => done.value == :given(index)) + times_given(pending, index)
        == times_given(deliveries, index)
    }

    decreases pending.size + max(signature.parameters.size - planned.size, 0)

    slot = signature.slot_at(planned.size) else panic("a slot that has no keyword has a position")
    prove every delivery in deliveries {
      if delivery.slot == slot { pending.has(delivery) }
    }

    value = if pending.find_where(delivery => delivery.slot == slot) is some(at) {
      pending.remove(at).value
    } else {
      prove every delivery in deliveries { delivery.slot != slot }
      prove is_forced(signature, deliveries, planned.size)
      proof gap_is_a_parameter(signature, deliveries, planned.size, slot)
      placeholder(signature, slot)
    }

    planned.push(Planned { value, passing: :positional })
  }

  for at, delivery in pending {
    invariant has_keywords_last(planned) and fills_none_twice(signature, passings(planned))
    invariant has_slot_for_each(signature, passings(planned))

    invariant adds_only_gaps(signature, deliveries, planned)
    invariant moves_only_if_forced(signature, deliveries, planned)
    invariant overtakes_only_if_forced(signature, deliveries, planned, pending[at..])
    invariant every later in at..pending.size {
      every position, done in planned {
        not reaches(signature, position, done.passing, pending[later].slot)
      }
    }

    invariant every due in deliveries {
      pending[at..].has(due) or delivers(signature, planned, due.value, due.slot)
    }

    invariant every index in 0..call.size {
      planned.count(done => done.value == :given(index)) + times_given(pending[at..], index)
        == times_given(deliveries, index)
    }

    keyword = signature.keyword_for(delivery.slot) else panic("all that's left has a keyword")
    planned.push(Planned { value: delivery.value, passing: :keyword(keyword) })
  }

  planned
}

// True if the next argument was positional and can stay so, or if any has no keyword.
fn wants_position(
  signature: Signature,
  call: [Argument],
  pending: [Delivery],
  position: Size,
) -> Bool {
  proved require are_in_range(signature, call, pending),
    is_none_before(signature, pending, position)
  claim never panics
  claim if result {
    is_forced(signature, pending, position)
      or any due in pending { reaches(signature, position, :positional, due.slot) }
  }

  next = pending.first() else return false
  was_positional = next.value is :given(index) and call[index].passing == :positional
  if was_positional and signature.slot_at(position) == next.slot { return true }
  prove every due in pending {
    if signature.keyword_for(due.slot) is none { forces_position(signature, due.slot, position) }
  } by {
    lies_ahead(signature, due.slot, position)
  }

  pending.any(delivery => signature.keyword_for(delivery.slot) is none)
}

// A position can't be skipped, so it's passed the default that it would have had anyway.
fn placeholder(signature: Signature, slot: Slot) -> Value {
  proved require any parameter in signature.parameters {
    slot == :named(parameter.name) and parameter.default is not none
  }

  :named(name) = slot else panic("*args has no gaps")
  default = signature.parameter(name)?.default else panic("required parameters are all passed")
  written_out(name, default)
}

pub fn keeps_order(call: [Argument], planned: [Planned]) -> Bool {
  proved require every done in planned {
    if done.value is :given(index) { index < call.size }
  }

  claim never panics
  claim result == is_order_kept(call, planned)

  for later, second in planned {
    for first in planned[..later] {
      if first.value is :given(a) and second.value is :given(b) and a > b {
        if not can_trade_places(call[a].effect, call[b].effect) { return false }
      }
    }
  }

  true
}
