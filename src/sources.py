"""Decodes and parses a script, and turns ast's positions into offsets."""
import ast
import io
import re
import tokenize
import warnings

from stet import BadScript

# The parser warns about things like "C:\data", which are no concern of ours.
warnings.simplefilter("ignore")


def decode(script):
    try:
        encoding, _ = tokenize.detect_encoding(io.BytesIO(script).readline)
        text = script.decode(encoding)
        if text.encode(encoding) != script:
            raise BadScript(f"it can't be written back unchanged in {encoding}")
    except (SyntaxError, UnicodeError, LookupError) as error:
        raise BadScript(f"it can't be decoded: {error}")
    return text, encoding


def parse(text):
    try:
        return ast.parse(re.sub(r"\r\n?", "\n", text))
    except SyntaxError as error:
        place = f" on line {error.lineno}" if error.lineno else ""
        raise BadScript(f"it can't be parsed{place}: {error.msg}")
    except ValueError as error:
        raise BadScript(f"it can't be parsed: {error}")
    except (RecursionError, MemoryError):
        raise BadScript("it's too deeply nested for Python's parser")


class Source:
    def __init__(self, script):
        self.text, self.encoding = decode(script)
        self.tree = parse(self.text)
        self.utf8 = self.text.encode()  # ast's columns count bytes of UTF-8, as Stet's offsets do.
        self.line_starts = [0] + [found.end() for found in re.finditer(rb"\r\n?|\n", self.utf8)]

    def start(self, node):
        return self.line_starts[node.lineno - 1] + node.col_offset

    def end(self, node):
        return self.line_starts[node.end_lineno - 1] + node.end_col_offset

    def between(self, start, end):
        return self.utf8[start:end].decode()
