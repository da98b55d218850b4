// Translates product codes and quantities among many companies.

pub module

import ./src/builder
import ./src/fraction
import ./src/statement

pub type Fraction = fraction.Fraction
pub type Amount = statement.Amount
pub type Statement = statement.Statement

pub type Builder = builder.Builder
pub type Rejection = statement.Rejection
pub type TwoCodes = statement.TwoCodes
pub type WrongRatio = statement.WrongRatio
