// Codes for the tests of both formats' dictionaries.

// Returns every word of up to four letters. They're awkward because many begin with another, a zero
// byte looks like a dictionary's padding, and the two accented letters have the same first byte.
pub fn awkward_words() -> List<Text> {
  var words: List<Text> = [""]
  for _ in 0..4 {
    words = words.flat_map(word => ["\0", "a", "è", "é"].map(letter => word + letter))
    words.push("")
  }

  words
}
