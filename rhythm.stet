// Keeps a dance cabinet's music, arrows and floor pads on one timeline, and grades each step.

pub module

import ./song/fraction

pub type Denominator = fraction.Denominator

pub type Fraction = fraction.Fraction
