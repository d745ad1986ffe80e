// Tells the names that have "personal" or "private" in them as a whole word, so that
// "MyPrivateNotes" is personal and "personality-study" isn't.

// The spec functions state the rule for the claims, apart from the code that applies it.

spec fn is_capital_at(name: [u8], at: Int) -> Bool { name.get(at) is some('A'..='Z') }
spec fn is_small_at(name: [u8], at: Int) -> Bool { name.get(at) is some('a'..='z') }

spec fn is_letter_at(name: [u8], at: Int) -> Bool {
  is_capital_at(name, at) or is_small_at(name, at)
}

// A word may start or end just before this position.
spec fn is_word_break(name: [u8], at: Int) -> Bool {
  not is_letter_at(name, at - 1)
    or not is_letter_at(name, at)
    // my|Notes
    or (is_small_at(name, at - 1) and is_capital_at(name, at))
    // HR|Notes
    or (is_capital_at(name, at) and is_small_at(name, at + 1))
    // HR|notes
    or (is_capital_at(name, at - 2) and is_capital_at(name, at - 1) and is_small_at(name, at))
}

spec fn is_spelled_at(name: [u8], word: [u8], at: Int) -> Bool {
  0 <= at <= name.size - word.size and name[at..at + word.size].equals_no_case_ascii(word)
}

spec fn has_whole_word(name: [u8], word: [u8]) -> Bool {
  any at in 0..name.size + 1 {
    is_spelled_at(name, word, at)
      and is_word_break(name, at)
      and is_word_break(name, at + word.size)
  }
}

pub spec fn is_personal_name(name: [u8]) -> Bool {
  has_whole_word(name, "personal") or has_whole_word(name, "private")
}

pub fn sounds_personal(name: Str) -> Bool {
  claim result == is_personal_name(name)

  // However its letters are cased, a word that no other letter touches is never missed.
  claim every at in 0..name.size {
    if not is_letter_at(name, at - 1) {
      (if is_spelled_at(name, "personal", at) and not is_letter_at(name, at + 8) { result })
        and (if is_spelled_at(name, "private", at) and not is_letter_at(name, at + 7) { result })
    }
  }

  has_word(name, "personal") or has_word(name, "private")
}

fn has_word(name: [u8], word: [u8]) -> Bool {
  claim result == has_whole_word(name, word)

  for start in 0..name.size - word.size + 1 {
    end = start + word.size
    if name[start..end].equals_no_case_ascii(word)
        and not is_inside_word(name, start)
        and not is_inside_word(name, end) {
      return true
    }
  }

  false
}

type Case = capital | small

fn case_at(name: [u8], at: Int) -> Case? {
  match try name.get(at) {
    'A'..='Z' => :capital
    'a'..='z' => :small
    else => none
  }
}

fn is_inside_word(name: [u8], at: Size) -> Bool {
  claim result == not is_word_break(name, at)

  match (case_at(name, at - 1), case_at(name, at)) {
    (some(:small), some(:small)) => true
    (some(:capital), some(:small)) => case_at(name, at - 2) != :capital
    (some(:capital), some(:capital)) => case_at(name, at + 1) != :small
    else => false
  }
}
