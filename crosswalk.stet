// Translates product codes and quantities among many companies.

pub module

import ./src/fraction

pub type Fraction = fraction.Fraction
