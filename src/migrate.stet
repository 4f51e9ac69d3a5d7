// Migrates one script: rewrites the calls that it safely can, and lists the others for a person.
import ./identify { Identity, Index }
import ./library { Function }
import ./outline { Outline, Role }
import ./plan { Argument, Planned }
import ./reason { Reason }
import ./rewrite { Edit }

pub data Finding { line: Int, name: Text, reason: Reason }
pub data Migration { text: Text, rewritten: Size, findings: List<Finding> }

type Verdict = leave | rewrite(Edit) | list(name: Text, reason: Reason)

pub fn migrate(index: Index, script: Outline) -> Migration {
  var edits = List<Edit>(), findings = List<Finding>()
  for at, identity in index.identify(script) {
    use = script.uses[at]
    match judge(identity, use.role) {
      :leave => {}
      :rewrite(made) => edits.push(made)
      :list(name, why) => findings.push(Finding { line: use.line, name, reason: why })
    }
  }

  Migration { rewritten: edits.size, text: rewrite.apply(script.text, edits), findings }
}

fn judge(identity: Identity, role: Role) -> Verdict {
  // **Left untouched.** A call is only edited if it's surely the library's, and unpacks nothing
  // unknown.
  claim if result is :rewrite(_) {
    identity is :certainly(_)
      and role is :call(call)
      and every written in call.arguments { written.argument.passing != :unpacked }
  }

  match identity {
    :certainly(function) => judge_known(function, role)
    :perhaps(functions) => {
      affected =
        functions.first_where(function => might_need_change(function, role)) else return :leave
      :list(affected.name, :in_doubt)
    }
    :container(path) => if role == :reference { :list(path, :container_escapes) } else { :leave }
    :unrelated => :leave
  }
}

fn judge_known(function: Function, role: Role) -> Verdict {
  name = function.name
  change = function.change else return :list(name, :removed)
  arguments = arguments_of(role)
    else return :list(name, if role == :assigned { :replaced } else { :not_called })
  planned = plan.plan(change, arguments) catch refusal { return :list(name, :refused(refusal)) }
  if is_as_written(planned, arguments) { return :leave }

  :call(call) = role else return :list(name, :in_f_string)
  :rewrite(Edit.of(call, planned) else return :list(name, :comment_in_the_way))
}

// Whether a use would be affected, if it did turn out to be this function.
fn might_need_change(function: Function, role: Role) -> Bool {
  arguments = arguments_of(role) else return true

  // A method may be called on its object, or on a class with the object as an argument.
  receiver = Argument { passing: :positional, effect: :reads_variable }
  needs_change(function, arguments)
    or (function.is_method() and needs_change(function, [receiver] + arguments))
}

// Arguments that the old signature would refuse must be meant for some other function.
fn needs_change(function: Function, arguments: [Argument]) -> Bool {
  _ = function.before.bind(arguments.map(argument => argument.passing)) catch misfit {
    return misfit == :unpacks
  }

  change = function.change else return true
  planned = plan.plan(change, arguments) catch _ { return true }
  not is_as_written(planned, arguments)
}

fn arguments_of(role: Role) -> List<Argument>? {
  match role {
    :call(call) => call.arguments.map(written => written.argument)
    :call_in_f_string(arguments) => arguments
    :reference | :assigned => none
  }
}

fn is_as_written(planned: [Planned], arguments: [Argument]) -> Bool {
  planned == List.filled_by(arguments.size, at => Planned {
    value: :given(at),
    passing: arguments[at].passing,
  })
}
