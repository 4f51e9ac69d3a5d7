# Notes

## Rules that must always hold
1. Every argument reaches the parameter with the same meaning as before, and none is lost or passed twice. If my call relied on a default that has changed, the old value is written out.
2. Arguments that might have side effects keep their order.
3. A call that unpacks an unknown list or dict is left untouched.
4. A call that may need a change and doesn't get one is listed for a person, apart from the limits that README.md gives. That goes for a method too, on any object and under any of its class's names.
5. Only the parentheses of the library's calls change. The rest of my script stays byte for byte, and the script itself is never written to.
6. A method call is only rewritten if its object can be nothing but that class's, within the limits that README.md gives, and doesn't change class. It then follows these rules with the object as `self`.
7. Following objects never costs a function call its rewrite.
8. The report counts just the patches that were saved.
9. `--sort-keywords` changes only the order of the keywords in calls that are rewritten anyway. The report is the same, and so are the commas and line breaks between arguments.

## Other rules

### Input
- A second `--old`, `--new`, `--renames` or `--out` is refused. So are a default of `...`, a special method such as `__call__`, and a file with no old signatures.
- A rename has to name a parameter of each signature, and holds for all of the old function's aliases. It's refused if their new signatures differ. Renaming `*args` or `**kwargs` needs a line too. A parameter counts as removed if another is renamed to its name and it has no rename of its own.
- Defaults are compared as Python would print their source, so `0.10` is `0.1`, but `1` isn't `1.0`.

### Arguments
- Arguments keep their written order, with old defaults at the end, and get keywords where their positions no longer fit. Unless they're sorted, they only move to reach a positional-only parameter or to make way for `*args`. A position that can't be skipped gets its parameter's old default, or its own if it's new. A keyword that went to `**kwargs`, and that a new parameter would now catch, goes to a person.
- Anything but a literal or a plain variable might have side effects, even `stage.x` or `i * 200`.
- A list or dict in a variable is unknown, even if the line above sets it. So is one that's spelled out with a `#`, even in a string, or with a key that's repeated or can't be a keyword. So are `*[]`, `**{}` and a list after a keyword.
- A sorted keyword takes along the spaces around its `=`, any line break there or in its value, and any comment inside its own brackets, which doesn't stop the sort. A lone generator's brackets are the call's. Keywords for `**kwargs` keep their written order, and include one with a positional-only parameter's name.

### Names
- A name is in doubt if the script also binds it to something other than `None`, or never binds it, since its host may supply it. A star import from another package, even numpy, doesn't count as binding it. Nor does an annotation with no value, except that in a function it makes the name local.
- `from scope import *` imports every name that the signatures list in `scope`, unless it starts with `_`. A later star import from elsewhere puts earlier names in doubt. A function that has a builtin's name, such as `open`, is in doubt unless it's imported in a function around the call, or above the call and outside any `if`, `try` or class.
- A namesake in the standard library or a well-known package such as numpy isn't listed, if it or its module is imported by name. But if there's a `NAME.py` or `NAME/__init__.py` beside a script or above it, `import NAME` may mean that one.
- A module with the library's name is listed itself. A script uses `sys.path` if it reads that anywhere, under any name that an import gives it, even through a helper. Only importing it doesn't count.
- A name that any script imports a changed function or its module under is suspected in all of them, wherever it comes from another script or an object. If a class imports it, it's listed on an unknown object even where it isn't called.
- Unchanged functions, and classes named in type annotations, are never listed. A class with a changed method is listed where it's used as a value, as in `scope.Camera.__init__(self, 0)`, even if its constructor is unchanged.
- `getattr(cam, "snap")` is listed as an uncalled `cam.snap` is, if `snap` is a method. On a module or a class that's itself listed as a value, it gets no second line.
- A fetch by a literal name, with `importlib.import_module`, `__import__`, `sys.modules` or its `get`, is listed under the module that Python would give. So `__import__("scope.stage")` is `scope`, and `import_module(".stage", "scope")` is `scope.stage`.
- A string is never patched. It's listed once for each changed function or alias that it may call, in order of first mention, at the line where it starts. Docstrings and bytes count, and so does the fixed text of an f-string, with what `{x=}` prints. A name is the full one, or one that an import in any scope gives, even through the researchers' modules. It has to be whole, so neither `telescope.move(` nor `self.scope.move(` counts.

### Classes
- A class's aliases are one class, in a declared result too, and a method may be listed under any of them. It isn't followed if its entries disagree. A use under another of the class's names is reported under the listed one, and a call that's spelled that way, as in `scope.Cam.snap(cam, 50)`, is only listed. Replacing a method under one name doesn't put a call by another full name in doubt.
- An object changes class if its constructor's name or its declared result stands for another class in the new signatures, as an alias that they list apart does. So does what its methods give, if the two classes declare different results. A class that only gains or loses a name, even by merging with another, is the same class. A result that's no longer declared is assumed to keep its class, and one whose full name the new signatures don't list has no methods.
- Where an object's new class lacks a method or has it differently, the calls that this may affect are listed under the old method's name, on unknown objects too. That holds even if both files list the method under the same alias. Methods are compared by their parameters' names, without any renames. An alias that now stands for such a class is listed where it's used as a value, under the old class's name.

### Objects
- A sure call's result is sure, even if the call is listed, unless Python may pass the function's `cls` or `self`. A declared result needs its class's constructor in the old signatures, and anything else after `->` is ignored. `(cam := ...)` gives what it binds. What `if ... else`, `or`, `await` and unpacking give isn't sure, and nor is an annotated parameter.
- A variable is sure if every binding that the call might see, whichever branch runs, gives it `None` or a sure object of one class, and not all give `None`. They have to be by `=`, `:=`, `with` or `async with`, so `del cam` casts doubt. Outside a function, it's in doubt above its first binding. A star import or a builtin of the same name casts doubt on a module's variable, unless an `=` or a `with` at the top level comes between it and the call. A star import from the library only does if the signatures list the name.
- `self.cam` is sure in the methods of a class that sets it, if all that the script assigns to `.cam`, on any object, is `None` or a sure object of one class. `del self.cam` casts no doubt. The class must have no base, decorator or metaclass, and no `cam`, `__getattr__`, `__getattribute__` or `__setattr__` bound in its body. If the script does more with the class than call it, as a subclass does, no other class's body may have those names either.
- `self` is a method's first parameter, if that's never bound again and the method isn't a static or class method. It may have another name, unless that's `cls` or the method has a decorator. A bare `step` in the class's body takes the method from its class, as `Rig.step` does.
- Python respells a private name inside a class, so `._Rig__cam` counts as `.__cam`, and a variable with either name isn't followed.
- Even on a sure object, `snap` is in doubt if the signatures don't give it to that class, if `self` isn't first in both, or if the script assigns to or deletes `.snap` on anything. A line that does so to a sure object's changed method is listed. No object is sure in a script that assigns to `.__class__`.
- If a script could be patched but for its calls on objects, as when its encoding lacks a letter of a new keyword, those calls are in doubt, and the rest is patched.

### Files and the report
- A hidden folder is listed if a part of it can't be searched, or if it has a .py or .pyw file anywhere below it, even in a .git or a site-packages of its own. Only the outermost is listed.
- A script is listed as a whole, after any lines of its own, if its patch's name is too long or clashes with the report or another patch. Of two that clash, as for `a.py` and `a.py.patch/b.py`, the first in order of name is saved. Only a top-level folder that's spelled exactly `report.txt` is known to clash with the report, so on a disk that ignores case, `Report.txt` gives exit 3.
- The report's line numbers are those of the script before it's patched.
