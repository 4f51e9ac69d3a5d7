// Follows the library's objects through a script, from the calls that make them.
import ./flow { Source }
import ./library { Class, Function, Methods }
import ./outline { Outline }

// What a use is, as far as objects go.
pub type Followed = sure_method(Function) | not_followed

// `made` has the class that each use gives, if it's a sure call of one of the library's functions.
pub fn follow(script: Outline, made: [Class?], methods: Methods) -> List<Followed> {
  assigned = Set.of(
    script.uses.filter(use => use.role == :assigned).filter_map(use => use.attributes.last())
  )

  // That can give any object another class.
  if assigned.has("__class__") { return List.filled(script.uses.size, :not_followed) }

  var sources = List<Source>(), receivers = List<(Size, Text)?>()
  for at, use in script.uses {
    var source = Source.unknown, receiver: (Size, Text)? = none
    if made[at] is some(class) {
      source = :made(class)
    } else if use.base is some(object) and use.attributes is [name] and not assigned.has(name) {
      receiver = (object, name)
      if use.is_call() { source = :method_result(object, name) }
    }

    sources.push(source)
    receivers.push(receiver)
  }

  classes = flow.sure_classes(sources, methods)
  receivers.map(receiver => {
    (object, name) = receiver else return Followed.not_followed
    class = classes[object] else return :not_followed
    :sure_method(methods.get((class, name)) else return :not_followed)
  })
}
