// How one function changed: which new parameter means the same as which old one.
import ./signature { Default, Parameter, Signature, Slot, has_slot }

pub data Change {
  before: Signature,
  after: Signature,
  renames: Map<Text, Text> = Map(),  // from the old name to the new
} where is_one_to_one(renames)

fn is_one_to_one(renames: Map<Text, Text>) -> Bool {
  every name, target in renames {
    every other_name, other_target in renames { name == other_name or target != other_target }
  }
}

// Two names mean the same if one was renamed to the other, or if they're equal and no rename
// mentions them.
pub spec fn is_same_parameter(change: Change, old_name: Str, new_name: Str) -> Bool {
  if change.renames.get(old_name) is some(renamed) { return renamed == new_name }
  old_name == new_name and every _, target in change.renames { target != new_name }
}

pub spec fn means_the_same(change: Change, from: Slot, to: Slot) -> Bool {
  match (from, to) {
    (:named(a), :named(b)) => is_same_parameter(change, a, b)
    (:extra_position(i), :extra_position(j)) => i == j
      and change.before.var_positional is some(a)
      and change.after.var_positional is some(b)
      and is_same_parameter(change, a, b)
    (:extra_keyword(old_key), :extra_keyword(new_key)) => old_key == new_key
      and change.before.var_keyword is some(a)
      and change.after.var_keyword is some(b)
      and is_same_parameter(change, a, b)
    else => false
  }
}

// Returns none if another parameter was renamed to this one's name, and so took its place.
fn Change.new_name(self, name: Str) -> Text? {
  claim every other: Text { (result == other) == is_same_parameter(self, name, other) }

  if @renames.get(name) is some(renamed) { return renamed }
  if @renames.any((_, target) => target == name) { none } else { name }
}

// Returns the new parameter that means the same as this old one, unless it was removed.
pub fn Change.successor(self, name: Str) -> Parameter? {
  claim if result is some(found) {
    @after.parameters.has(found) and is_same_parameter(self, name, found.name)
  } else {
    every parameter in @after.parameters { not is_same_parameter(self, name, parameter.name) }
  }

  @after.parameter(try @new_name(name))
}

// Returns where an argument has to go now, or none if no place means the same.
pub fn Change.new_slot(self, slot: Slot) -> Slot? {
  claim if result is some(to) {
    means_the_same(self, slot, to) and (not has_slot(@before, slot) or has_slot(@after, to))
  } else {
    every to: Slot {
      not means_the_same(self, slot, to) or not has_slot(@after, to)
    }
  }

  is_kept = match slot {
    :named(name) => return :named((try @successor(name)).name)
    :extra_position(_) => @keeps(@before.var_positional, @after.var_positional)

    // A new parameter may have taken the key, and nothing says that it means the same.
    :extra_keyword(key) =>
      @keeps(@before.var_keyword, @after.var_keyword) and @after.slot_for(key) == slot
  }

  if is_kept { slot } else { none }
}

fn Change.keeps(self, old_name: Text?, new_name: Text?) -> Bool {
  old_name is some(name) and new_name is not none and @new_name(name) == new_name
}

// An old default, and the new name of its parameter.
pub data ChangedDefault { name: Text, old_value: Default }

// Returns the old default if leaving this parameter out no longer gives it, because the new one
// has another default or none.
pub fn Change.changed_default(self, parameter: Parameter) -> ChangedDefault? {
  old_value = try parameter.default
  successor = try @successor(parameter.name)
  if successor.default == old_value { return none }
  ChangedDefault { name: successor.name, old_value }
}
