// The members of the library's classes. Each is kept once for its class, whichever of the class's
// names the signatures list it under. classes.stet fills the table in.
import ./classes { Class }
import ./library { Function, last_part }

pub data Member {
  // Each old signature that's listed for it, with the change to what it is in the new class.
  entries: List<Function>,

  // Whether the new class lacks it under all of those full names.
  is_displaced: Bool,

  // The signature that a call on a sure object follows. There's none unless it takes its object as
  // `self`, and the class's names agree on how it changes.
  method: Function?,
}

pub data Members {
  by_name: Map<Text, Map<Class, Member>> = Map(),  // under a member's own name, such as snap

  // The classes that a full name such as scope.Cam.snap may be looked up in.
  classes_by_path: Map<Text, List<Class>> = Map(),

  given_classes: Set<Class> = Set(),  // those that some call gives an object of
}

// The method that's called under this name on an object that's surely of this class.
pub fn Members.method(self, class: Class, name: Str) -> read Function? {
  @by_name.get(name)?.get(class)?.method
}

// The methods of this name that an object's new class lacks or has differently. `class` is none
// for an unknown object.
pub fn Members.displaced(self, class: Class?, name: Str) -> List<Function> {
  namesakes = @by_name.get(name) else return []
  var found = List<Function>()
  for owner, member in namesakes {
    if member.is_displaced and @given_classes.has(owner) and (class is none or class == owner) {
      found.append(member.entries.filter(entry => entry.is_changed()))
    }
  }

  found
}

pub fn Members.has_path(self, path: Str) -> Bool { @classes_by_path.has(path) }

// The first changed entry of the member that a full name leads to, by any name of its class.
pub fn Members.first_change_at(self, path: Str) -> Function? {
  for class in try @classes_by_path.get(path) {
    for entry in @by_name[last_part(path)][class].entries {
      if entry.is_changed() { return entry }
    }
  }

  none
}
