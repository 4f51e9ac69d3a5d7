# files: src/literals.py
