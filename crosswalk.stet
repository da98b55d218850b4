// Translates product codes and quantities among many companies. Tell a Builder which codes mean the
// same item, build an image, and query that.
//
//     var builder = Builder()
//     builder.add(Amount("Oslo", "BOLT-BOX", 1), Amount("Lima", "P-17", 12))
//     image = Image.open(builder.build())
//     pieces = image.translate(Amount("Oslo", "BOLT-BOX", 5), to: "Lima")

pub module

import ./src/builder
import ./src/damage
import ./src/fraction
import ./src/image
import ./src/statement

pub type Fraction = fraction.Fraction
pub type Amount = statement.Amount
pub type Statement = statement.Statement

pub type Builder = builder.Builder
pub type Rejection = statement.Rejection
pub type TwoCodes = statement.TwoCodes
pub type WrongRatio = statement.WrongRatio
pub type Withdrawal = statement.Withdrawal
pub type NotStanding = statement.NotStanding
pub type CodeInUse = statement.CodeInUse
pub type Unrestorable = damage.Unrestorable

pub type Image = image.Image
pub type Damaged = damage.Damaged
pub type Unknown = statement.Unknown
