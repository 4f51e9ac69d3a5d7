// Why a call needs a person, and how the report says so.
import ./plan { Refusal }

pub type Reason =
  | refused(Refusal)
  | removed
  | in_doubt
  | not_called
  | replaced
  | container_escapes
  | in_f_string
  | in_string
  | comment_in_the_way

pub fn Reason.message(self) -> Text {
  match self {
    :refused(refusal) => explain(refusal)
    :removed => "it isn't in the new signatures"
    :in_doubt => "this may be the library's, but the script doesn't show that for sure"
    :not_called => "it's used as a value, so its calls can't be followed"
    :replaced => "the script replaces it"
    :container_escapes =>
      "it has changed functions, and is used as a value, so their calls can't be followed"
    :in_f_string => "the call needs a change, but it's inside an f-string"
    :in_string => "it may be called from a string"
    :comment_in_the_way => "the change would part a comment from its argument"
  }
}

fn explain(refusal: Refusal) -> Text {
  broken = "the call doesn't fit the old signature"
  match refusal {
    :misfit(:unpacks) => "the call unpacks an unknown list or dict"
    :misfit(:too_many) => "{broken}: it has too many arguments"
    :misfit(:unknown_keyword(name)) => "{broken}: there's no keyword {name}"
    :misfit(:repeated) => "{broken}: it passes a parameter twice"
    :misfit(:missing(name)) => "{broken}: {name} is missing"
    :no_place(:named(name)) => "the parameter {name} is gone"
    :no_place(:extra_position(_)) => "the extra positional arguments have no place now"
    :no_place(:extra_keyword(name)) => "{name} no longer goes to the same ** parameter"
    :newly_required(name) => "the new parameter {name} needs a value"
    :default_is_code(name, source) => "{name}={source} has to be written out, but isn't a literal"
    :would_reorder => "arguments that might have side effects would change order"
  }
}
