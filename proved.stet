// This file is only here for its proof. Each operation claims that it never allocates, apart from
// those below, which are shared by the precisions or built into the language.

import ./multidouble { DoubleDouble, QuadDouble, Real }

pub fn shared_operations(short: DoubleDouble, long: QuadDouble) -> Bool {
  claim never allocates

  short.sin() < short.cos() or long.sin() < long.cos() or short.to_float() == long.to_float()
}
