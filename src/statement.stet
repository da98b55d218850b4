// What callers say about codes, and why it may be rejected.

import ./fraction { Fraction }

// So many units of what a company sells under one code.
pub data Amount { company: Text, code: Text, quantity: Fraction }

// Makes an amount with a whole quantity. For any other, fill in the record.
pub fn Amount.new(company: Str, code: Str, quantity: Int) -> Amount {
  Amount { company, code, quantity: Fraction(quantity) }
}

// A company's code. Only claims use this.
pub data Code { company: Text, text: Text }

internal spec fn Amount.key(self) -> Code { Code { company: @company, text: @code } }

internal spec fn Amount.with_code(self, from: Code, to: Str) -> Amount {
  if @key() == from { Amount { ..self, code: to } } else { self }
}

pub Amount is Shown {
  fn text(self) -> Text { "{@quantity} of {@company}'s {@code}" }
}

// Says that two amounts are the same goods, as one of Oslo's boxes is twelve of Lima's pieces.
pub data Statement { left: Amount, right: Amount }

internal spec fn Statement.names_code(self, code: Code) -> Bool {
  @left.key() == code or @right.key() == code
}

internal spec fn Statement.with_code(self, from: Code, to: Str) -> Statement {
  Statement { left: @left.with_code(from, to), right: @right.with_code(from, to) }
}

pub Statement is Shown {
  fn text(self) -> Text { "{@left} = {@right}" }
}

pub type Rejection = not_positive | two_codes(TwoCodes) | wrong_ratio(WrongRatio) | full

// In a chain, each statement shares a code with the next, and is quoted as it was given.

// The statement would make a company's `first_code` and `second_code` the same item. The chain
// `before` leads from the first to the statement's left code, and `after` leads from its right code
// to the second. One is empty if the statement names that code itself. For a join, the dropped code
// stands for the left one, and the kept code for the right.
pub data TwoCodes {
  company: Text,
  first_code: Text,
  second_code: Text,
  before: List<Statement>,
  after: List<Statement>,
}

internal spec fn TwoCodes.first(self) -> Code { Code { company: @company, text: @first_code } }
internal spec fn TwoCodes.second(self) -> Code { Code { company: @company, text: @second_code } }

// The chain leads from the statement's left code to its right code. `implied` is the statement with
// the right quantity that the chain gives.
pub data WrongRatio { implied: Statement, chain: List<Statement> }

// Returns the earlier statements that the rejected one conflicts with. There are none if it's wrong
// all by itself. For two codes, the rejected statement is the missing link between the two chains.
pub fn Rejection.chain(self) -> List<Statement> {
  match self {
    :two_codes(conflict) => conflict.before + conflict.after
    :wrong_ratio(conflict) => conflict.chain
    :not_positive | :full => []
  }
}

pub Rejection is Shown {
  fn text(self) -> Text {
    reason: Text = match self {
      :not_positive => "both quantities have to be above zero"
      :two_codes(TwoCodes { company, first_code, second_code, .. }) =>
        "{company} would have both {first_code} and {second_code} for one item"
      :wrong_ratio(conflict) => "the ratio has to be {conflict.implied}"
      :full => "the crosswalk can't number any more codes"
    }

    quotes = @chain().map(statement => "{statement}")
    if quotes.is_empty() { reason } else { "{reason}, since {quotes.join(", and ")}" }
  }
}

// A statement that was withdrawn, as first given. Unless `chain` is empty, those standing
// statements still imply it. They lead from its left code to its right, as in a rejection for the
// ratio.
pub data Withdrawal { statement: Statement, chain: List<Statement> }

// A withdrawal matched no statement.
pub data NotStanding {}

pub NotStanding is Shown {
  fn text(self) -> Text { "no statement stands between those two codes in that ratio" }
}

// A rename's new code is one that the company already has, for another item.
pub data CodeInUse { code: Text }

pub CodeInUse is Shown {
  fn text(self) -> Text { "that company already uses the code {@code}" }
}

// A call named a company or a code that no standing statement does.
pub type Unknown = company(Text) | code(Text)

pub Unknown is Shown {
  fn text(self) -> Text {
    match self {
      :company(name) => "the crosswalk has no company called {name}"
      :code(code) => "the crosswalk has no code {code} for that company"
    }
  }
}
