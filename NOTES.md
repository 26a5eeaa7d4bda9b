# Notes

## Open questions
None. SPEC.md leaves the format, the special values and the survey to the builder, and README.md gives the choices.

## What must always hold
1. Every answer I get is the exact answer rounded once, with ties to even. That includes tiny answers, and a fused multiply-add whose terms nearly cancel.
2. If I subtract two different finite numbers, I never get zero.
3. Numbers compare by their true values.
4. An invalid or oversized result never passes for an ordinary number, even when I convert it to an integer.
5. Whatever bits I give it, the arithmetic needs only integer instructions, and never allocates, crashes or hangs.
6. The theodolite never gives me a position from sight lines that don't meet, and the errors that it reports are measured.
