// Numbers that are held as the unevaluated sum of two or four doubles.

pub module
