// What README.md lists for a plain double, asked for outside a generic routine. There a name is
// looked up on the double itself, and may find something other than Real's.

import multidouble { Real }

test "a double's pi, precision and huge sines can be had as README.md says" {
  expect F64.pi == 3.141592653589793 and F64.precision == 53
  expect Real.sin(1e22) == -0.8522008497671888 and Real.cos(1e22) == 0.523214785395139
}
