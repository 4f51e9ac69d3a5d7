// Migrates one script: rewrites the calls that it safely can, and lists the others for a person.
import ./change { Change }
import ./identify { Identity }
import ./in_strings
import ./index { Index }
import ./keywords { KeywordOrder }
import ./library { Function }
import ./outline { Call, Outline, Quoted, Role, Use }
import ./plan { Argument, Planned }
import ./reason { Reason }
import ./rewrite { Edit, carries_out }
import ./rules { as_passed, is_justified, is_unaffected }
import ./signature { fits }

// `at` is an offset into the script, which orders the findings.
pub data Finding { line: Int, at: Size, name: Text, reason: Reason }
pub data Migration { text: Text, edits: List<Edit>, findings: List<Finding> }

type Verdict = leave | rewrite(Edit) | list(name: Text, reason: Reason)

// The object that a method is called on, which Python passes as its first argument.
const receiver = Argument { passing: :positional, effect: :reads_variable }

// Whether a use needs neither a change nor a person.
spec fn may_be_left(identity: Identity, role: Role) -> Bool {
  match identity {
    :certainly(function) =>
      function.change is some(change) and is_call(role) and is_unaffected(change, passed(role))
    :on_object(method) => method.change is some(change)
      and is_call(role)
      and is_unaffected(change, [receiver] + passed(role))
    :perhaps(functions) => every function in functions {
      is_call(role)
        and is_harmless(function, passed(role))
        and if function.is_method() { is_harmless(function, [receiver] + passed(role)) }
    }
    :container(_) => role is not :reference | :fetch(_)
    :unrelated => true
  }
}

// Whether a call that may be this function's would be unaffected, or would never have worked.
spec fn is_harmless(function: Function, call: [Argument]) -> Bool {
  if as_passed(call).has(:unpacked) { return false }
  not fits(function.before, as_passed(call))
    or (function.change is some(change) and is_unaffected(change, call))
}

spec fn is_dealt_with(identity: Identity, use: Use, edits: [Edit], findings: [Finding]) -> Bool {
  may_be_left(identity, use.role)
    or (use.role is :call(call) and any made in edits { made.span == call.span })
    or any finding in findings { finding.line == use.line }
}

spec fn lists_strings(called: [List<Text>], strings: [Quoted], findings: [Finding]) -> Bool {
  every at, string in strings {
    called.get(at) is some(names) and every name in names {
      any finding in findings { finding.line == string.line and finding.name == name }
    }
  }
}

// Whether this is a reason to list a use that's surely the function's.
spec fn is_true_of(function: Function, role: Role, arguments: [Argument], why: Reason) -> Bool {
  match why {
    :refused(refusal) =>
      function.change is some(change) and is_call(role) and is_justified(change, arguments, refusal)
    :removed => function.change is none
    :not_called => role is :reference | :fetch(_)
    :replaced => role == :assigned
    :in_f_string => role is :call_in_f_string(_)
    :comment_in_the_way => role is :call(call) and rewrite.has_comment(call)
    :in_doubt | :container_escapes | :in_string => false
  }
}

// Whether a plan passes the object first, where Python puts it.
spec fn starts_with_receiver(planned: [Planned]) -> Bool {
  planned.first() == Planned { value: :given(0), passing: :positional }
}

// Whether a method gets just what's planned, if it's called with `inside` in its parentheses.
spec fn is_after_receiver(inside: [Planned], planned: [Planned]) -> Bool {
  starts_with_receiver(planned)
    and planned.size == inside.size + 1
    and every at, argument in inside {
      planned[at + 1].passing == argument.passing and match argument.value {
        :given(index) => planned[at + 1].value is :given(counted) and counted == index + 1
        :default(_) => planned[at + 1].value == argument.value
      }
    }
}

spec fn is_call(role: Role) -> Bool { role is :call(_) | :call_in_f_string(_) }

spec fn passed(role: Role) -> [Argument] {
  match role {
    :call(call) => call.arguments.map(written => written.argument)
    :call_in_f_string(arguments) => arguments
    :reference | :assigned | :fetch(_) => []
  }
}

spec fn received(identity: Identity, role: Role) -> [Argument] {
  if identity is :on_object(_) { [receiver] + passed(role) } else { passed(role) }
}

// What planning requires of a call.
spec fn is_well_formed(call: [Argument]) -> Bool {
  call.size <= Size.max_items() and every at in 1..call.size {
    call[at].passing != :positional or call[at - 1].passing is not :keyword(_)
  }
}

spec fn follows_plan(made: Edit, identity: Identity, role: Role, order: KeywordOrder) -> Bool {
  identity is :certainly(function) | :on_object(function)
    and function.change is some(change)
    and role is :call(call)
    and is_well_formed(received(identity, role))
    and plan.plan(change, received(identity, role)) returns planned
    and if order == :as_declared and not rewrite.has_comment(call) {
      sorted = keywords.sorted_if_safe(change.after, received(identity, role), planned)
      writes_out(made, identity, call, sorted)
    } else {
      writes_out(made, identity, call, planned)
    }
}

spec fn writes_out(made: Edit, identity: Identity, call: Call, planned: [Planned]) -> Bool {
  planned.size <= Size.max_items()
    and in_parentheses(identity, planned) is some(inside)
    and carries_out(made, call, inside)
}

pub fn migrate(index: Index, script: Outline, order: KeywordOrder) -> Migration {
  // **Nothing missed.** Each use is edited or listed, unless it needs neither.
  claim every at, use in script.uses {
    identify.each_use(index, script).get(at) is some(identity)
      and is_dealt_with(identity, use, result.edits, result.findings)
  }

  // Each function that a string may call is listed, at the string's line.
  claim lists_strings(in_strings.functions_called(index, script), script.strings, result.findings)

  // **Only the library's calls.** Each edit carries out the plan for a call that's surely the
  // library's.
  claim every made in result.edits {
    any at, use in script.uses {
      identify.each_use(index, script).get(at) is some(identity)
        and follows_plan(made, identity, use.role, order)
    }
  }

  // The text has those edits, and no other change.
  claim result.text == rewrite.apply(script.text, result.edits)

  var edits = List<Edit>(), findings = List<Finding>()
  for at, identity in identify.each_use(index, script) {
    use = script.uses[at]
    match judge(identity, use.role, order) {
      :leave => {}
      :rewrite(made) => edits.push(made)
      :list(name, why) => findings.push(Finding { line: use.line, at: use.end, name, reason: why })
    }
  }

  prove every at, use in script.uses {
    identify.each_use(index, script).get(at) is some(identity)
      and is_dealt_with(identity, use, edits, findings)
  }

  merged = merge(findings, findings_in_strings(index, script))
  Migration { text: rewrite.apply(script.text, edits), edits, findings: merged }
}

fn findings_in_strings(index: Index, script: Outline) -> List<Finding> {
  claim lists_strings(in_strings.functions_called(index, script), script.strings, result)

  var findings = List<Finding>()
  for at, names in in_strings.functions_called(index, script) {
    string = script.strings[at]
    for name in names {
      findings.push(Finding { line: string.line, at: string.start, name, reason: :in_string })
    }
  }

  findings
}

fn merge(first: [Finding], second: [Finding]) -> List<Finding> {
  claim every finding in first { result.has(finding) }
  claim every finding in second { result.has(finding) }

  (first + second).sorted_by(finding => finding.at)
}

fn judge(identity: Identity, role: Role, order: KeywordOrder) -> Verdict {
  // **Left untouched.** A call is only edited if it's surely the library's, and unpacks nothing
  // unknown.
  claim if result is :rewrite(_) {
    identity is :certainly(_) | :on_object(_)
      and role is :call(call)
      and every written in call.arguments { written.argument.passing != :unpacked }
  }

  // An edit carries out the call's plan.
  claim if result is :rewrite(made) { follows_plan(made, identity, role, order) }

  // **Nothing missed.** A use is only left alone if it needs no change.
  claim if result is :leave { may_be_left(identity, role) }

  // **No needless listing.** A use that's surely the library's is only listed for a true reason.
  claim if identity is :certainly(function) and result is :list(_, why) {
    is_true_of(function, role, passed(role), why)
  }

  claim if identity is :on_object(method) and result is :list(_, why) {
    if why == :in_doubt {
      method.change is some(change)
        and not starts_with_receiver(plan.plan(change, [receiver] + passed(role)))
    } else {
      is_true_of(method, role, [receiver] + passed(role), why)
    }
  }

  match identity {
    :certainly(function) | :on_object(function) => judge_known(identity, function, role, order)
    :perhaps(functions) => {
      affected =
        functions.first_where(function => might_need_change(function, role)) else return :leave
      :list(affected.name, :in_doubt)
    }
    :container(path) if role is :reference | :fetch(_) => :list(path, :container_escapes)
    :container(_) | :unrelated => :leave
  }
}

fn judge_known(identity: Identity, function: Function, role: Role, order: KeywordOrder) -> Verdict {
  name = function.name
  change = function.change else return :list(name, :removed)
  arguments = arguments_of(role)
    else return :list(name, if role == :assigned { :replaced } else { :not_called })
  bound = if identity is :on_object(_) { [receiver] + arguments } else { arguments }
  revised = revised_plan(change, bound) catch refusal { return :list(name, :refused(refusal)) }
  planned = revised else return :leave
  should_sort = order == :as_declared and role is :call(call) and not rewrite.is_commented(call)
  ordered = if should_sort {
    keywords.sorted_if_safe(change.after, bound, planned)
  } else {
    planned
  }

  inside = in_parentheses(identity, ordered) else return :list(name, :in_doubt)

  :call(call) = role else return :list(name, :in_f_string)
  :rewrite(Edit.of(call, inside) else return :list(name, :comment_in_the_way))
}

// Returns the part of a plan that's written out, or none if a method's object would have to be.
fn in_parentheses(identity: Identity, planned: [Planned]) -> List<Planned>? {
  claim if identity is not :on_object(_) {
    result is some(inside) and inside == planned
  } else if result is some(inside) {
    is_after_receiver(inside, planned)
  } else {
    not starts_with_receiver(planned)
  }

  if identity is not :on_object(_) { return planned }
  if planned.first() != Planned { value: :given(0), passing: :positional } { return none }
  planned[1..].map(argument => match argument.value {
    :given(index) => Planned { ..argument, value: :given(index - 1) }
    :default(_) => argument
  })
}

// Whether a use would be affected, if it did turn out to be this function.
fn might_need_change(function: Function, role: Role) -> Bool {
  arguments = arguments_of(role) else return true

  // A method may be called on its object, or on a class with the object as an argument.
  needs_change(function, arguments)
    or (function.is_method() and needs_change(function, [receiver] + arguments))
}

// Arguments that the old signature would refuse must be meant for some other function.
fn needs_change(function: Function, arguments: [Argument]) -> Bool {
  claim result or is_harmless(function, arguments)

  _ = function.before.bind(arguments.map(argument => argument.passing)) catch misfit {
    return misfit == :unpacks
  }

  change = function.change else return true
  revised = revised_plan(change, arguments) catch _ { return true }
  revised is not none
}

// Returns none if the plan is just the call as it's written.
fn revised_plan(change: Change, arguments: [Argument]) -> List<Planned>? {
  claim if succeeds and result is none { is_unaffected(change, arguments) }
  claim if fails refusal { is_justified(change, arguments, refusal) }

  planned = plan.plan(change, arguments)
  if not is_as_written(planned, arguments) { return planned }
  none
}

fn arguments_of(role: Role) -> List<Argument>? {
  claim if result is some(arguments) {
    is_call(role) and arguments == passed(role)
  } else {
    not is_call(role)
  }

  match role {
    :call(call) => call.arguments.map(written => written.argument)
    :call_in_f_string(arguments) => arguments
    :reference | :assigned | :fetch(_) => none
  }
}

fn is_as_written(planned: [Planned], arguments: [Argument]) -> Bool {
  claim if result {
    planned.size == arguments.size and every at, argument in arguments {
      planned[at] == Planned { value: :given(at), passing: argument.passing }
    }
  }

  planned == List.filled_by(arguments.size, at => Planned {
    value: :given(at),
    passing: arguments[at].passing,
  })
}
