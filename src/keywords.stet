// Puts a plan's keywords in the new signature's order.
import ./plan { Argument, Planned, Value }
import ./rules { delivers, has_keywords_last, is_order_kept, passings }
import ./signature { Parameter, Signature, Slot, fits, has_keyword }

pub type KeywordOrder = as_written | as_declared

// Whether this is the same plan, but for the order of its keywords.
spec fn moves_only_keywords(moved: [Planned], planned: [Planned]) -> Bool {
  is_permutation(moved, planned) and moved.size == planned.size and every at, argument in planned {
    if argument.passing == :positional or moved[at].passing == :positional { moved[at] == argument }
  }
}

spec fn names(argument: Planned, parameter: Parameter) -> Bool {
  parameter.kind != :positional_only and argument.passing == :keyword(parameter.name)
}

// Whether no parameter's keyword comes after a later parameter's, or one that goes to **kwargs.
spec fn is_as_declared(signature: Signature, planned: [Planned]) -> Bool {
  every later in 0..planned.size {
    every earlier in 0..later {
      every at, parameter in signature.parameters {
        if names(planned[later], parameter) and planned[earlier].passing != :positional {
          any ahead in 0..=at { names(planned[earlier], signature.parameters[ahead]) }
        }
      }
    }
  }
}

// Whether the keywords that go to **kwargs are in the same order in both.
spec fn keeps_extras_in_order(signature: Signature, moved: [Planned], planned: [Planned]) -> Bool {
  every later in 0..moved.size {
    every earlier in 0..later {
      if is_extra(signature, moved[earlier]) and is_extra(signature, moved[later]) {
        appears_before(planned, moved[earlier], moved[later])
      }
    }
  }
}

spec fn is_extra(signature: Signature, argument: Planned) -> Bool {
  argument.passing is :keyword(name) and not has_keyword(signature, name)
}

spec fn has_distinct_keywords(planned: [Planned]) -> Bool {
  every later in 0..planned.size {
    every earlier in 0..later {
      planned[earlier].passing == :positional or planned[earlier].passing != planned[later].passing
    }
  }
}

// **Same meaning.** Moving keywords doesn't change where a value goes or how often it's passed, and
// Python still accepts the call.
pub proof fn moving_keeps_meaning(signature: Signature, moved: [Planned], planned: [Planned]) {
  require moves_only_keywords(moved, planned)
  claim every value: Value {
    every slot: Slot {
      delivers(signature, moved, value, slot) == delivers(signature, planned, value, slot)
    }
  }

  claim every value: Value {
    moved.count(argument => argument.value == value)
      == planned.count(argument => argument.value == value)
  }

  claim if has_keywords_last(planned) { has_keywords_last(moved) }
  claim if fits(signature, passings(planned)) { fits(signature, passings(moved)) } by {
    permutation_all_pairs(
      moved,
      planned,
      (a, b) => a.passing == :positional or a.passing != b.passing,
    )
    prove has_distinct_keywords(planned)
    prove has_distinct_keywords(moved)
  }
}

// Returns the plan as it is if sorting would move an argument past a possible side effect.
pub fn sorted_if_safe(signature: Signature, call: [Argument], planned: [Planned]) -> List<Planned> {
  proved require has_keywords_last(planned)
  proved require every argument in planned {
    if argument.value is :given(index) { index < call.size }
  }

  claim moves_only_keywords(result, planned)

  // **Order kept.** An argument that may run code still only trades places with a constant.
  claim if is_order_kept(call, planned) { is_order_kept(call, result) }

  // Nothing else stops the sort.
  claim if is_order_kept(call, sorted(signature, planned)) {
    is_as_declared(signature, result)
  } else {
    result == planned
  }

  claim never panics
  claim terminates

  proposed = sorted(signature, planned)
  if plan.keeps_order(call, proposed) { proposed } else { planned }
}

fn sorted(signature: Signature, planned: [Planned]) -> List<Planned> {
  proved require has_keywords_last(planned)
  claim moves_only_keywords(result, planned)
  claim is_as_declared(signature, result)
  claim keeps_extras_in_order(signature, result, planned)

  first = planned.find_where(argument => argument.passing != :positional) else planned.size
  var keywords = copy planned[first..]
  keywords.sort_by_int(argument => rank(signature, argument))
  planned[..first] + keywords
}

// The keywords that go to **kwargs tie for last place, so they keep their order.
fn rank(signature: Signature, argument: Planned) -> Size {
  signature.parameters.find_where(parameter => {
    argument.passing is :keyword(name)
      and parameter.name == name
      and parameter.kind != :positional_only
  }) else signature.parameters.size
}
