import ./library { Function }
import ./members { Member }
import ./signature { Signature }

const camera = Class { old_name: "m.Camera", new_name: "m.Camera" }
const rig = Class { old_name: "m.Rig", new_name: "m.Rig" }

fn member(gives: Class?) -> Member {
  method = Function {
    name: "",
    before: Signature { parameters: [] },
    change: none,
    is_in_class: true,
    gives,
  }

  Member { entries: [method], is_displaced: false, method }
}

fn methods() -> Members {
  var listed = Members {}
  listed.by_name["open"] = Map.of_pairs([(camera, member(camera)), (rig, member(camera))])
  listed.by_name["owner"] = Map.of_pairs([(camera, member(rig)), (rig, member(none))])
  listed
}

test "a circle is sure if all that enters it is" {
  (entering, expected): (Source, Class?) =
    each((:made(camera), camera), (:unknown, none), (:made(rig), none))
  sources: List<Source> = [:one_of([1, 2, 3]), :method_result(0, "open"), :made(camera), entering]
  expect sure_classes(sources, methods())[..2] == [expected, expected]
}

expect sure_classes([:one_of([]), :one_of([1])], methods()) == [none, none]

const value_count = 6
type Position = Int where 0 <= it < value_count

type Drawn =
  | anything
  | new_camera
  | new_rig
  | either(Position, Position)
  | opened(Position)
  | owner(Position)

// Runs every assignment until nothing new turns up. "?" is an object of any other kind.
fn all_that_each_can_be(drawn: [Drawn]) -> List<Set<Text>> {
  var seen = List.filled(drawn.size, Set<Text>())
  for _ in 0..3 * drawn.size {
    for at, value in drawn {
      given: List<Text> = match value {
        :anything => ["?"]
        :new_camera => ["m.Camera"]
        :new_rig => ["m.Rig"]
        :either(a, b) => seen[a].keys() + seen[b].keys()
        :opened(a) if seen[a].size > 1 => ["?"]  // Only a sure call has a declared result.
        :opened(a) => seen[a].map(kind => if kind == "?" { "?" } else { "m.Camera" })
        :owner(a) => seen[a].map(kind => if kind == "m.Camera" { "m.Rig" } else { "?" })
      }

      seen[at].extend(given)
    }
  }

  seen
}

test "a value is sure if it can be one class and nothing else" (drawn: [Drawn; value_count]) {
  sources = drawn.map(value => match value {
    :anything => Source.unknown
    :new_camera => :made(camera)
    :new_rig => :made(rig)
    :either(a, b) => :one_of([a, b])
    :opened(a) => :method_result(a, "open")
    :owner(a) => :method_result(a, "owner")
  })

  seen = all_that_each_can_be(drawn)
  for at, class in sure_classes(sources, methods()) {
    if class is some(sure) {
      expect seen[at].keys() == [sure.old_name]
    } else {
      // A value that's never given anything isn't sure, and nor is what comes from it.
      expect seen[at].has("?") or seen[at].size > 1 or seen.any(kinds => kinds.is_empty())
    }
  }
}
