// Writes a patch that `patch -p1` or `git apply` can apply in the scripts' folder.
import diff
import system

const context_lines = 3

pub fn between(name: Str, before: [u8], after: [u8]) -> List<u8> {
  header = "--- {header_name("a/{name}")}\n+++ {header_name("b/{name}")}\n"
  concat([header, diff.unified(before, after, context_lines)])
}

// A name with spaces or unusual characters is quoted as in C, which is how GNU diff writes it.
fn header_name(name: Str) -> Text {
  bytes = system.encode_file_name(name) else panic("the name came from a folder's listing")
  var escaped = ""
  for byte in bytes {
    match byte {
      '"' | '\\' => escaped.add("\\{Char(byte)}")
      ' '..='~' => escaped.push_char(Char(byte))
      else => escaped.add("\\{Int(byte).to_radix(8, 3)}")
    }
  }

  if escaped == name and not name.has(' ') { escaped } else { "\"{escaped}\"" }
}

expect between("x.py", "a\n", "b\n") == "--- a/x.py\n+++ b/x.py\n@@ -1 +1 @@\n-a\n+b\n".bytes
expect header_name("a/z stack.py") == `"a/z stack.py"`
expect header_name("a/\"é\"\n.py") == `"a/\"\303\251\"\012.py"`
