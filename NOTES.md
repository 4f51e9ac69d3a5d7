# Notes

## Open questions
- The spec doesn't say what to do when a parameter is removed. A call that passes it is listed for a person. A call that left it out is taken to be unaffected. Is that right?
- Is a list "unknown" when it's held in a variable, as in `move(*position)`? We say yes, even if the line above sets it. Only a list that's spelled out inside the call is known.

## Rules that must always hold
1. Every argument reaches the parameter with the same meaning as before. None is lost or passed twice.
2. If my call relied on a default that has changed, the old value is written out.
3. Arguments that might have side effects keep their order.
4. A call that unpacks an unknown list or dict is left untouched.
5. A call that may need a change and doesn't get one is listed for a person.
6. Only calls of the library change. The rest of my script stays byte for byte, and the script itself is never written to.
