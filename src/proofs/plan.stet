// The terms in which the steps of a plan describe their deliveries.
part of plan

spec fn times_given(deliveries: [Delivery], index: Int) -> Int {
  deliveries.count(delivery => delivery.value is :given(given) and given == index)
}

spec fn has_distinct_slots(deliveries: [Delivery]) -> Bool {
  every later in 0..deliveries.size {
    every earlier in 0..later { deliveries[earlier].slot != deliveries[later].slot }
  }
}

// Whether this passes the old value of a changed default, for a parameter that has none of the
// slots.
spec fn is_old_default(change: Change, slots: [Slot], delivery: Delivery) -> Bool {
  delivery.value is :default(source)
    and delivery.slot is :named(name)
    and any was in change.before.parameters {
      not slots.has(:named(was.name))
        and was.default == :literal(source)
        and is_same_parameter(change, was.name, name)
        and any now in change.after.parameters { now.name == name and now.default != was.default }
    }
}

spec fn has_required(signature: Signature, deliveries: [Delivery]) -> Bool {
  every parameter in signature.parameters {
    parameter.default is not none
      or any delivery in deliveries { delivery.slot == :named(parameter.name) }
  }
}
