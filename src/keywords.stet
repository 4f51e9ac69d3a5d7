// Puts a plan's keywords in the new signature's order.
import ./plan { Argument, Planned }
import ./signature { Signature }

pub type KeywordOrder = as_written | as_declared

// Returns the plan as it is if sorting would move an argument past a possible side effect.
pub fn sorted_if_safe(signature: Signature, call: [Argument], planned: [Planned]) -> List<Planned> {
  proposed = sorted(signature, planned)
  if plan.keeps_order(call, proposed) { proposed } else { planned }
}

fn sorted(signature: Signature, planned: [Planned]) -> List<Planned> {
  first = planned.find_where(argument => argument.passing != :positional) else planned.size
  var keywords = copy planned[first..]
  keywords.sort_by_int(argument => rank(signature, argument))
  planned[..first] + keywords
}

// The keywords that go to **kwargs tie for last place, so they keep their order.
fn rank(signature: Signature, argument: Planned) -> Size {
  signature.parameters.find_where(parameter => {
    argument.passing is :keyword(name)
      and parameter.name == name
      and parameter.kind != :positional_only
  }) else signature.parameters.size
}
