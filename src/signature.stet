// A Python function's signature, and how Python binds a call's arguments to it.

// A default, as Python source. A literal means the same wherever it's written. Any other
// expression uses the library's own names, so it can't be copied into a script.
pub type Default = literal(Text) | expression(Text)

pub type Kind = positional_only | positional_or_keyword | keyword_only
pub data Parameter { name: Text, kind: Kind = :positional_or_keyword, default: Default? = none }

pub data Signature {
  parameters: List<Parameter>,
  var_positional: Text? = none,  // the name of *args
  var_keyword: Text? = none,     // the name of **kwargs
} where is_well_formed(parameters)

// As in Python, no two have the same name, and the keyword-only ones come last.
fn is_well_formed(parameters: [Parameter]) -> Bool {
  every later in 0..parameters.size {
    every earlier in 0..later {
      parameters[earlier].name != parameters[later].name
        and (parameters[earlier].kind != :keyword_only or parameters[later].kind == :keyword_only)
    }
  }
}

// How an argument is passed. `unpacked` is a `*` or `**` whose contents aren't known.
pub type Passing = positional | keyword(Text) | unpacked

// Where an argument ends up: in a parameter, at an index of *args, or under a key of **kwargs.
pub type Slot = named(Text) | extra_position(Int) | extra_keyword(Text)

// Why a call can't be bound.
pub type Misfit = unpacks | too_many | unknown_keyword(Text) | repeated | missing(Text)

pub spec fn position_count(signature: Signature) -> Int {
  claim 0 <= result <= signature.parameters.size
  claim every at, parameter in signature.parameters {
    (at < result) == (parameter.kind != :keyword_only)
  }

  signature.parameters.count(parameter => parameter.kind != :keyword_only)
}

// Python's rule for where the argument at this position of a call ends up.
pub spec fn reaches(signature: Signature, position: Int, passing: Passing, slot: Slot) -> Bool {
  parameters = signature.parameters
  positions = position_count(signature)
  match (passing, slot) {
    (:positional, :named(name)) => 0 <= position < positions and parameters[position].name == name
    (:positional, :extra_position(index)) =>
      signature.var_positional is not none and index >= 0 and position == positions + index
    (:keyword(keyword), :named(name)) => keyword == name and has_keyword(signature, name)
    (:keyword(keyword), :extra_keyword(key)) =>
      signature.var_keyword is not none and keyword == key and not has_keyword(signature, key)
    else => false
  }
}

pub spec fn has_keyword(signature: Signature, name: Str) -> Bool {
  any parameter in signature.parameters {
    parameter.name == name and parameter.kind != :positional_only
  }
}

pub spec fn has_slot(signature: Signature, slot: Slot) -> Bool {
  match slot {
    :named(name) => any parameter in signature.parameters { parameter.name == name }
    :extra_position(index) => signature.var_positional is not none and index >= 0
    :extra_keyword(key) => signature.var_keyword is not none and not has_keyword(signature, key)
  }
}

// Whether a call can only reach this slot if it has a positional argument at this position.
pub spec fn forces_position(signature: Signature, slot: Slot, position: Int) -> Bool {
  match slot {
    :named(name) => any at, parameter in signature.parameters {
      parameter.name == name and parameter.kind == :positional_only and position <= at
    }
    :extra_position(index) => position <= position_count(signature) + index
    :extra_keyword(_) => false
  }
}

pub spec fn fills(signature: Signature, call: [Passing], slot: Slot) -> Bool {
  any at, passing in call { reaches(signature, at, passing, slot) }
}

pub spec fn has_slot_for_each(signature: Signature, call: [Passing]) -> Bool {
  every at, passing in call {
    any slot: Slot { reaches(signature, at, passing, slot) }
  }
}

pub spec fn fills_none_twice(signature: Signature, call: [Passing]) -> Bool {
  every later in 0..call.size {
    every earlier in 0..later {
      every slot: Slot {
        not reaches(signature, earlier, call[earlier], slot)
          or not reaches(signature, later, call[later], slot)
      }
    }
  }
}

// Python raises a TypeError for a call that doesn't fit.
pub spec fn fits(signature: Signature, call: [Passing]) -> Bool {
  has_slot_for_each(signature, call)
    and fills_none_twice(signature, call)
    and every parameter in signature.parameters {
      parameter.default is not none or fills(signature, call, :named(parameter.name))
    }
}

pub fn Signature.parameter(self, name: Str) -> Parameter? {
  @parameters.first_where(parameter => parameter.name == name)
}

pub fn Signature.slot_at(self, position: Size) -> Slot? {
  claim if result is some(slot) { reaches(self, position, :positional, slot) }
  claim (result is none) == (position >= position_count(self) and @var_positional is none)

  positions = @parameters.count(parameter => parameter.kind != :keyword_only)
  if position < positions { return :named(@parameters[position].name) }
  if @var_positional is none { none } else { :extra_position(position - positions) }
}

pub fn Signature.slot_for(self, keyword: Str) -> Slot? {
  if @parameters.any(
    parameter => parameter.name == keyword and parameter.kind != :positional_only
  ) {
    return :named(keyword)
  }

  if @var_keyword is none { none } else { :extra_keyword(keyword) }
}

// Returns none for a slot that can only be reached by position.
pub fn Signature.keyword_for(self, slot: Slot) -> Text? {
  claim if result is some(keyword) {
    every position: Int { reaches(self, position, :keyword(keyword), slot) }
  }

  match slot {
    :named(keyword) | :extra_keyword(keyword) if @slot_for(keyword) == slot => keyword
    else => none
  }
}

// Returns the slot of each argument, or fails where Python would raise a TypeError.
pub fn Signature.bind(self, call: [Passing]) -> List<Slot> {
  claim succeeds == fits(self, call)
  claim if call.has(:unpacked) { fails }
  claim if succeeds {
    result.size == call.size and every at, slot in result { reaches(self, at, call[at], slot) }
  }

  if call.has(:unpacked) { fail Misfit.unpacks }

  var slots = List<Slot>()
  for position, passing in call {
    invariant slots.size == position
    invariant every at, slot in slots { reaches(self, at, call[at], slot) }
    invariant every later in 0..slots.size {
      every earlier in 0..later { slots[earlier] != slots[later] }
    }

    slot = if passing is :keyword(keyword) {
      @slot_for(keyword) else fail Misfit.unknown_keyword(keyword)
    } else {
      @slot_at(position) else fail Misfit.too_many
    }

    if slots.has(slot) { fail Misfit.repeated }
    slots.push(slot)
  }

  for parameter in @parameters {
    if parameter.default is none and not slots.has(:named(parameter.name)) {
      fail Misfit.missing(parameter.name)
    }
  }

  slots
}
