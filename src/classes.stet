// Works out what the signatures say of a class, whichever of its names they say it under.
import ./library { Declared, Function, last_part }

// One file of signatures.
type Listing {
  declared: Map<Text, Declared>,
  members: Map<Text, List<Text>>,  // the full names of what's listed in each class, by its home
}

fn Listing.of(declared: Map<Text, Declared>) -> Listing {
  var listing = Listing { declared, members: Map() }
  for name, _ in declared {
    owner = listing.home(name.cut_last('.').0)
    listing.members.get_or_insert(owner, []).push(name)
  }

  listing
}

fn Listing.home(self, name: Str) -> Text { @declared.get(name)?.home else name }

fn Listing.members_of(self, class: Str) -> List<Text> { @members.get(@home(class)) else [] }

fn Listing.is_constructor(self, name: Str) -> Bool {
  @declared.has(name) and @members.has(@home(name))
}

pub type Classes { before: Listing }

pub fn Classes.of(before: Map<Text, Declared>) -> Classes { Classes { before: Listing.of(before) } }

// Returns the members of the classes, under each path that a script can reach them by.
pub fn Classes.members_by_path(self, functions: Map<Text, Function>) -> Map<Text, Function> {
  var found = Map<Text, Function>()
  for name, _ in functions { @add_members(edit found, functions, name, name, []) }
  found
}

// Adds the members of the class that's listed as `name`, and that a script spells as `path`.
fn Classes.add_members(
  self,
  edit found: Map<Text, Function>,
  functions: Map<Text, Function>,
  name: Text,
  path: Str,
  outer: [Text],
) {
  // A class may have an alias inside itself.
  home = @before.home(name)
  if not @before.is_constructor(name) or outer.has(home) { return }

  for member in @before.members_of(name) {
    inner = "{path}.{last_part(member)}"
    is_settled = found.get(inner) is some(other) and other.is_changed()
    if not is_settled { found[inner] = functions[member] }
    @add_members(edit found, functions, member, inner, outer + [home])
  }
}
