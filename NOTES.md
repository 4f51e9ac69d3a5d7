# Notes

## Rules that must always hold
1. Every argument reaches the parameter with the same meaning as before. None is lost or passed twice.
2. If my call relied on a default that has changed, the old value is written out.
3. Arguments that might have side effects keep their order.
4. A call that unpacks an unknown list or dict is left untouched.
5. A call that may need a change and doesn't get one is listed for a person, apart from the limits that README.md gives.
6. Only calls of the library change. The rest of my script stays byte for byte, and the script itself is never written to.
7. The report counts just the patches that were saved.
8. A method call is only rewritten if its object can be nothing but that class's, within the limits that README.md gives. A namesake on any other object gets just the arguments that it did.
9. A method call on a sure object follows rules 1 to 7, with the object as `self`. Only the text in its parentheses changes.
10. Following objects never costs a function call its rewrite. A call that would be listed on an unknown object is rewritten, listed, or sure to need no change.
11. `--sort-keywords` changes only the order of the keywords in calls that are rewritten anyway. The report is the same, and so are the commas and line breaks between arguments.
12. Which of its names a script uses for a class never decides whether a changed method goes unnoticed.
13. A call on an object that changes class is never rewritten, even if both files list its method under the same alias. It's listed if the new class may take it differently.

## Other rules
- Arguments keep their written order, and get keywords where their positions no longer fit. They only move to reach a positional-only parameter or to make way for `*args`, or as `--sort-keywords` asks.
- Side effects keep their order over sorting. Where the signature's order would break rule 3, as in `scope.move(next_x(), next_y())`, the whole call is rewritten as without `--sort-keywords`, and isn't listed.
- A comment inside one argument's own brackets, as in a long list, doesn't stop the sort, and moves with its argument. A lone generator's brackets are the call's.
- A keyword that's sorted takes along the spaces around its `=`, and any line break there or in its value. One that has a positional-only parameter's name goes to `**kwargs`, so it's among the last.
- Anything but a literal or a plain variable might have side effects, even `stage.x`. A variable never moves past such an argument, which might assign to it.
- A call that passes a removed parameter is listed. One that left it out is unaffected.
- A list or dict that's held in a variable is unknown, even if the line above sets it. One that's spelled out in the call still counts as unknown if it has a `#`, even in a string, since taking it apart could lose a comment, or if one of its keys is repeated or can't be a keyword. `*[]`, `**{}` and a list after a keyword count as unknown too.
- A script that has already been migrated isn't recognized, and is read under the old signatures again.
- A position that can't be skipped is filled with its default.
- Defaults are compared as Python would print their source, so `0.10` is `0.1`, but `1` isn't `1.0`. A default such as `[]` is written out as a new list in each call. The library is assumed not to rely on its being shared, and not to change the value behind a default such as `GAIN`.
- A parameter counts as removed if another is renamed to its name and it has no rename of its own.
- `*args` and `**kwargs` are matched by name too, so renaming one needs a line in the renames. A keyword that went to `**kwargs`, and that a new parameter would now catch, goes to a person.
- A rename has to name a parameter of each signature, and holds for all of the old function's aliases. It's refused if their new signatures differ. A default of `...`, a special method such as `__call__`, and a file with no old signatures are refused.
- The library is assumed to have no `__all__`, so `from scope import *` is taken to import every name that the signatures list in `scope`, unless it starts with `_`. A later star import from elsewhere puts earlier names in doubt.
- A library function that has a builtin's name, such as `open`, is in doubt unless it's imported in a function around the call, or above the call and outside any `if`, `try` or class.
- If there's a `NAME.py` or `NAME/__init__.py` beside a script, or in a folder above it, `import NAME` may mean that one. So it's neither surely the library nor surely a package such as numpy. A module with the library's name is listed itself, and counts as lying beside each script whose code uses `sys.path`. Reading that counts, anywhere in the script and under any name that an import gives it, even through a helper. Only importing it doesn't.
- `scope = None`, as after a failed import, doesn't put `scope` in doubt.
- A call that only may be the library's is listed if it fits the old signature and would need a change. A namesake in the standard library or a well-known package such as numpy isn't, if it or its module is imported by name.
- `thing.move`, uncalled and on an unknown object, isn't listed unless `move` is a method, or a name that some script's class imports.
- `getattr(cam, "snap")` is listed as an uncalled `cam.snap` is, on an unknown object too, if `snap` is a method. On a module or a class that's itself listed as a value, it gets no second line.
- When one script replaces a function, that line is listed, and the other scripts are still patched, even those that import it.
- A name that a script never binds may come from the program that runs it, so it may be the library's. A star import from another package doesn't count as binding it, however well known that is. Nor does an annotation with no value, except that in a function it makes the name local.
- A name that any script imports a changed function or its module under is suspected in all of them, wherever it comes from another script or an object.
- A fetch by name is listed under the module that Python would give, so `__import__("scope.stage")` is `scope`, and `import_module(".stage", "scope")` is `scope.stage`. `sys.modules.get("scope")` counts as a read of `sys.modules`.
- A string is listed once for each changed function that it may call, in order of first mention, at the line where it starts. Each alias in the signatures counts as a function. Bytes count as strings, and so does the fixed text of an f-string, with what `{x=}` prints. The imports of all the script's scopes count, and are followed through the researchers' own modules. A name has to be whole, so neither `telescope.move(` nor `self.scope.move(` counts.
- Unchanged functions, and classes named in type annotations, are never listed. A class with a changed method is listed where it's used as a value, even if its constructor is unchanged.
- A class's aliases are one class, in a declared result too, and a method may be listed under any of them. An alias that the new signatures list apart is a class of its own. A method isn't followed if its entries under two aliases disagree.
- A class or a method that's used under another of the class's names is reported under the one that the signatures list the method under. A call that's spelled that way, as in `scope.Cam.snap(cam, 50)`, is only listed. Replacing a method under one name doesn't put a call by another full name in doubt.
- An object changes class if its constructor's name or its declared result stands for another class in the new signatures. So does what its methods give, if the two classes declare different results. A class that only gains or loses a name, even by merging with another, is the same class. A result that's no longer declared is assumed to keep its class, and one that's declared by a full name that the new signatures don't list has no methods.
- A method is compared with the new class's by its parameters' names, without any renames. An alias that now stands for a class with different methods is listed where it's used as a value, under the old class's name.
- The result of a function whose calls are only listed, because Python may pass its `cls` or `self`, isn't sure.
- If a method's `self` is no longer first in the new signature, its calls on objects are listed.
- `a = b = ...` and `async with` bind as `=` and `with` do, and `(cam := ...)` gives what it binds. An annotation with no value binds nothing. `del cam` casts doubt, as Python counts it as a binding, but `del self.cam` doesn't. `del thing.snap` counts as assigning to `.snap`. What `if ... else`, `or` and `await` give isn't sure, and nor is a variable that's only ever `None`.
- A star import or a builtin of the same name casts doubt on a module's variable, unless an `=` or a `with` at the top level comes between it and the call. A star import from the library only does if the signatures list the name. Outside a function, a variable is in doubt above its first binding.
- Unpacking, as in `cam, stage = scope.Camera(1), scope.Stage(2)`, gives items of a list, and isn't followed.
- `self.cam` is in doubt if the class has a metaclass, `__getattr__`, `__getattribute__` or `__setattr__`. It's also in doubt if another class in the script has `cam` or one of those methods in its body, and the script does more with the first class than call it, as a subclass does. And it's in doubt in a method that the script takes from its class by name, as `Rig.step(thing)` does, or as a bare `step` in the class's body does.
- `self` is a method's first parameter, if that's never bound again and the method isn't a static or class method. It may have another name, unless that's `cls` or the method has a decorator.
- Python respells a private name inside a class, so `._Rig__cam` counts as `.__cam`, and a variable with either name isn't followed.
- No object is sure in a script that assigns to `.__class__`.
- If a script could be patched but for its method calls, as when its encoding lacks a letter of a new keyword, it's patched with all its objects taken as unknown.
- Only the outermost hidden folder is listed. Any .py or .pyw file below it counts, even one in a .git or a site-packages of its own. It's listed too if a part of it can't be searched.
- If two patches' names clash, as for `a.py` and `a.py.patch/b.py`, the first in order of name is saved. The other script is listed as a whole, after any lines of its own. Only a top-level folder that's spelled exactly `report.txt` is known to clash with the report, so on a disk that ignores case, `Report.txt` still gives exit 3.
- The report's line numbers are those of the script before it's patched.
