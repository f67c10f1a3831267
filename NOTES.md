# Notes

## Open questions
- SPEC.md doesn't say what the processor is. So the file that holds the microcode also says what
  each signal does, and no processor is built in.
- Is a field's decoder a table? Here it isn't. Each code turns on at most one signal, so a plain
  decoder chip does the job and stores no bits. The dispatch table, which takes an opcode to its
  first row, is one, and is counted in both versions.

## Rules that must always hold
1. Every packed row expands to exactly its original signals and successor.
2. Two signals share a field only if no row uses both.
3. The reported size includes every table: buy that many bits, and the machine runs.
4. A second level is used only when it saves bits.
5. Packing never makes the control store larger.
6. A test program is only said to agree if it did the same thing on both versions.
