# Notes

## Open questions

- **May a `with` swallow an exception?** Some do, and the source doesn't say which. The command
  assumes that any may, apart from the built-in `open(...)`. That's the safe reading, but it refuses
  some harmless ranges, such as one that reads a variable first set inside an earlier `with lock:`.
- **Should a range in a method become a method?** The spec only says "a helper". It's always a plain
  function, which no subclass can override by accident. So a range that needs its class, for
  `super()` or a private `__name`, is refused.

## Rules that must always hold

1. The patched program does what mine did.
2. Every value that the range changes, and that's needed later, is handed back.
3. The helper is never passed a variable that might be unset.
4. My text outside the range is unchanged, apart from the inserted helper.
5. A range that splits a statement or yields is refused.
6. A range that's suggested can be extracted, and none that can is nearer.
