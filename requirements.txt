# files: src/literals.py src/sources.py src/arguments.py src/bindings.py src/fetches.py src/strings.py src/values.py src/methods.py
