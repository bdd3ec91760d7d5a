// The letters that are painted in the bays. They run as a spreadsheet's columns do, so that they
// aren't confused with bus numbers.

pub type Letter = Text
  where it.size > 0 and it.bytes.all(c => c is 'A'..='Z'), "must be in capital letters"

// The first is number 0.
pub fn nth_letter(n: Size) -> Letter {
  claim place_of(result.bytes) == n + 1

  var letter: Text = if n < 26 { "" } else { nth_letter(n / 26 - 1) }
  letter.push(u8(n % 26) + 'A')
  letter
}

expect [0, 25, 26, 52].map(it => nth_letter(it)) == ["A", "Z", "AA", "BA"]

// A is 1, Z is 26 and AA is 27.
pub spec fn place_of(letter: [u8]) -> Int {
  if letter.is_empty() { return 0 }
  place_of(letter[..letter.size - 1]) * 26 + Int(letter[letter.size - 1]) - 64
}

pub fn first_unused(in_use: [Letter]) -> Letter {
  claim not in_use.has(result)
  claim every earlier in 1..place_of(result.bytes) {
    any letter in in_use { place_of(letter.bytes) == earlier }
  }

  var n: Size = 0
  while in_use.has(nth_letter(n)) { n += 1 }

  nth_letter(n)
}

// A letter that's there more than once.
pub fn repeated(letters: [Letter]) -> Letter? {
  claim (result is none) == (every later in 0..letters.size {
    every earlier in 0..later { letters[earlier] != letters[later] }
  })

  var seen = Set<Letter>()
  for i, letter in letters {
    invariant every it in seen { letters[..i].has(it) }

    if seen.has(letter) { return letter }
    seen.add(letter)
  }

  none
}
