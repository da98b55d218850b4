// The texts of codes that are too long for their records. Each of those has its text's position
// here, so a shorter code takes no room, and reading a text takes no search.

import ./code_id { CodeId }
import ./collections { are_distinct }

pub type LongCodes {
  texts: List<List<u8>> = [],
  vacancies: List<u32> = [],
  owners: ProofOnly<SpecMap<u32, CodeId>> = proof_only(SpecMap()),
}
  claim every position: u32 { not @owners.has(position) or position < @texts.size }
  claim every position in @vacancies { not @owners.has(position) and position < @texts.size }
  claim are_distinct(@vacancies)

pub fn LongCodes.new() -> LongCodes { LongCodes {} }

pub inline fn LongCodes.at(self, position: u32) -> [u8] { @texts[position] }

// Keeps a code's text, and returns its position.
pub fn LongCodes.add(edit self, code: CodeId, text: [u8]) -> u32 {
  claim (old self).owner(result) is none, @text_for(code, result) == text
  claim @keeps_all_beside(old self, result)

  position = @vacancies.pop() else u32(@texts.size)
  if position == @texts.size { @texts.push(text.list()) } else { @texts[position] = text.list() }
  @owners = proof_only(@owners.with_entry(position, code))
  position
}

pub fn LongCodes.remove(edit self, position: u32) {
  proved require @owner(position) is not none
  claim @keeps_all_beside(old self, position)

  @texts[position] = []
  @vacancies.push(position)
  @owners = proof_only(@owners.without(position))
}

// The claims are written in terms of these definitions, which are never compiled.

pub spec fn LongCodes.owner(self, position: u32) -> CodeId? { @owners.get(position) }

// This is empty unless the text at that position is that code's.
pub spec fn LongCodes.text_for(self, code: CodeId, position: u32) -> [u8] {
  if @owner(position) == code and position < @texts.size { @texts[position] } else { [] }
}

pub spec fn LongCodes.keeps_all_beside(self, was: LongCodes, changed: u32) -> Bool {
  every code: CodeId {
    every position: u32 {
      position == changed or @text_for(code, position) == was.text_for(code, position)
    }
  }
}
