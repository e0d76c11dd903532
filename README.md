# multidouble

Double-double and quad-double arithmetic for Stet. SPEC.md says what it's for.
