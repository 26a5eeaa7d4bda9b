# forty

Floating point in 40 bits, built from integer operations alone. SPEC.md says what it's for.
