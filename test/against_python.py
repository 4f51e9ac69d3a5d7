#!/usr/bin/env python3
"""Migrates random calls of random functions, and has Python itself judge the result.

Each call is run under the old library, and after patching under the new one. The same values have
to arrive at the parameters that mean the same, after the same side effects. That goes for
--sort-keywords too, whose text also has to be just what a plain model gives.
"""
import ast
import collections
import inspect
import itertools
import random
from inspect import Parameter

from program import migrate

FUNCTIONS, CALLS = 400, 25
NAMES = list("abcdef")
REQUIRED = Parameter.empty
DEFAULTS = [REQUIRED, REQUIRED, 1, 1.0, True, None, "it's µ", (1, -2)]
KINDS = [Parameter.POSITIONAL_ONLY, Parameter.KEYWORD_ONLY] + [Parameter.POSITIONAL_OR_KEYWORD] * 3
SEPARATOR = "\n# next\n"
rng = random.Random(1)


def make_signature(defaults, stars):
    kinds = sorted(rng.choice(KINDS) for _ in defaults)
    names = sorted(defaults, key=lambda name: (defaults[name] is not REQUIRED, rng.random()))
    parameters = [Parameter(name, kind, default=defaults[name]) for name, kind in zip(names, kinds)]
    return inspect.Signature(sorted(parameters + stars, key=lambda parameter: parameter.kind))


def make_function():
    """Returns two signatures, and the new name of each old parameter that's kept."""
    old = {name: rng.choice(DEFAULTS) for name in rng.sample(NAMES, rng.randint(0, 4))}
    kept = [name for name in old if rng.random() < 0.95]
    successors = dict(zip(kept, rng.choice([kept, rng.sample(NAMES, len(kept))])))
    new = {successors[name]: rng.choice([old[name], rng.choice(DEFAULTS)]) for name in kept}
    if rng.random() < 0.3:
        new["added"] = rng.choice(DEFAULTS)

    stars = [Parameter("args", Parameter.VAR_POSITIONAL), Parameter("kwargs", Parameter.VAR_KEYWORD)]
    stars = [star for star in stars if rng.random() < 0.25]
    successors |= {star.name: star.name for star in stars}
    return make_signature(old, stars), make_signature(new, stars), successors


def make_value():
    forms = ["N", "'N,)'", "(N)", "count", "tick(N)", "(tick(N)) + 0", "probe.value", "(count := N)"]
    return rng.choice(forms).replace("N", str(rng.randrange(100, 1000)))


def make_call(old):
    while True:
        positional = [make_value() for _ in range(rng.randint(0, 5))]
        keywords = {name: make_value() for name in [*old.parameters, "added"] if rng.random() < 0.4}
        try:
            define(old)(*positional, **keywords)
            break
        except TypeError:
            pass

    if positional and rng.random() < 0.2:
        positional = [rng.choice(["*[%s]", "*(%s,)", "*list([%s])"]) % ", ".join(positional)]
    forms = ["{0}={1}", "{0} = {1}", "**{{{0!r}: {1}}}"] * 10 + ["**{{{0!r}: tick('lost'), {0!r}: {1}}}"]
    named = [rng.choice(forms).format(*item) for item in keywords.items()]
    rng.shuffle(named)
    comma = rng.choice([", ", " ,", ",\n    ", ",  # (a, b\n    "])
    arguments = comma.join(positional + named)
    return f"received = f({arguments}{arguments and rng.choice(['', comma])})"


def define(signature):
    namespace = {}
    exec(f"def f{signature}: return locals()", namespace)
    return namespace["f"]


def run(call, signature):
    """Returns what each parameter received, and the side effects in order."""
    effects = []

    def tick(label):
        effects.append(label)
        namespace["count"] += 1
        return namespace["count"]

    class Probe:
        value = property(lambda _: tick("probe"))

    namespace = {"f": define(signature), "count": 0, "tick": tick, "probe": Probe()}
    exec(call, namespace)
    return {name: repr(value) for name, value in namespace["received"].items()}, effects


def unpacks_unknown(call):
    return "*list" in call or "lost" in call


def may_be_listed(call, old, new, successors):
    """False if keywords alone are sure to be enough."""
    added = new.parameters.get("added")
    return (
        unpacks_unknown(call)
        or ("*" in call and "#" in call)
        or len(successors) < len(old.parameters)
        or (added and (added.default is REQUIRED or "added" in call))
        or "kwargs" in old.parameters and any(name != to for name, to in successors.items())
        or "kwargs" in old.parameters and "/" in str(old)
        or any(each.kind in (each.POSITIONAL_ONLY, each.VAR_POSITIONAL) for each in new.parameters.values())
    )


def check(call, patched, is_listed, old, new, successors):
    if is_listed:
        assert patched == call and may_be_listed(call, old, new, successors)
        return "listed"

    if unpacks_unknown(call):  # It only goes unlisted if its function hasn't changed at all.
        assert patched == call and str(old) == str(new) and list(successors) == list(successors.values())

    (before, old_effects), (after, new_effects) = run(call, old), run(patched, new)
    assert old_effects == new_effects
    for name, value in before.items():
        assert value == (after[successors[name]] if name in successors else repr(old.parameters[name].default))
    if "added" in after:
        assert after["added"] == repr(new.parameters["added"].default)
    return "unchanged" if patched == call else "rewritten"


def is_literal(value):
    try:
        ast.literal_eval(value)
        return True
    except ValueError:
        return False


def can_trade_places(*values):
    return any(map(is_literal, values)) or all(isinstance(value, ast.Name) for value in values)


def with_sorted_keywords(patched, new):
    """What --sort-keywords makes of a call that's rewritten like this without it, and why."""
    if "#" in patched:
        return patched, "commented"

    written = ast.parse(patched).body[0].value.keywords
    named_kinds = [Parameter.POSITIONAL_OR_KEYWORD, Parameter.KEYWORD_ONLY]
    names = [each.name for each in new.parameters.values() if each.kind in named_kinds]
    wanted = [each for name in names for each in written if each.arg == name]
    wanted += [each for each in written if each.arg not in names]
    for first, second in itertools.combinations(written, 2):
        if wanted.index(second) < wanted.index(first) and not can_trade_places(first.value, second.value):
            return patched, "held by a side effect"

    text, rest = "", patched
    for place, keyword in zip(written, wanted, strict=True):
        before, rest = rest.split(ast.get_source_segment(patched, place), 1)
        text += before + ast.get_source_segment(patched, keyword)
    return text + rest, "in order already" if wanted == written else "sorted"


def main():
    functions = {f"f{number}": make_function() for number in range(FUNCTIONS)}
    old_text = new_text = renames = ""
    scripts = {}
    for name, (old, new, successors) in functions.items():
        old_text += f"scope.{name}{old}\n"
        new_text += f"scope.{name}{new}\n"
        renames += "".join(f"scope.{name}: {a} -> {b}\n" for a, b in successors.items() if a != b)
        calls = [make_call(old) for _ in range(CALLS)]
        scripts[f"{name}.py"] = SEPARATOR.join([f"from scope import {name} as f", *calls])

    plain = migrate(old_text, new_text, scripts, renames, folder="plain")
    sorting = migrate(old_text, new_text, scripts, renames, ["--sort-keywords"], folder="sorted")
    assert (sorting.entries, sorting.summary) == (plain.entries, plain.summary)
    for entry in plain.entries:
        assert "doesn't fit" not in entry.message, "a call that Python accepts is said not to fit"

    listed = {(entry.script, entry.line) for entry in plain.entries}
    outcomes = collections.Counter()
    for name, function in functions.items():
        path, line = f"{name}.py", 3
        texts = [scripts[path], plain.patched[path], sorting.patched[path]]
        for call, patched, in_order in zip(*(text.split(SEPARATOR)[1:] for text in texts), strict=True):
            try:
                is_listed = (path, line) in listed
                outcome = check(call, patched, is_listed, *function)
                assert check(call, in_order, is_listed, *function) == outcome
                outcomes[outcome] += 1
                if outcome == "rewritten":
                    expected, why = with_sorted_keywords(patched, new=function[1])
                    assert in_order == expected, expected
                    outcomes[why] += 1
            except Exception:
                print(*function, call, patched, in_order, sep="\n")
                raise
            line += (call + SEPARATOR).count("\n")

    print(outcomes)
    assert outcomes["rewritten"] > outcomes["listed"] > 0
    assert min(outcomes[why] for why in ["sorted", "commented", "held by a side effect"]) > 100


main()
