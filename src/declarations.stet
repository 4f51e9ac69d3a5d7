// Asks Python to parse one line of a file of signatures. declarations.py answers the port.
import glue
import ./signature { Signature }

// A line gives a function's signature, or says that the name is another for a function above it.
// `result` is what follows `->`, if that's a dotted name.
pub type Meaning = function(signature: Signature, result: Text?) | alias(Text)
pub data Declaration { name: Text, meaning: Meaning }
pub data BadDeclaration { message: Text }

pub BadDeclaration is Shown {
  fn text(self) -> Text { @message }
}

pub port Declarations {
  parse(line: Str) readonly -> Declaration fails BadDeclaration | glue.LibraryError
}
