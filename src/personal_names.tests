test "a name is personal by its whole words" {
  expect sounds_personal(each("personal", "PRIVATE", "my_personal 2", "MyPrivateNotes", ".private"))
  expect not sounds_personal(each("", "personality", "impersonal", "personnel", "privateer"))
}

test "a word next to an abbreviation counts" {
  expect sounds_personal(each("CVPersonal", "HRprivate", "PRIVATENotes", "PERSONALfiles"))
  expect not sounds_personal(each("IMPERSONAL", "PRIVATEER", "Impersonal", "CVPersonality"))
}

test "a word that's typed in odd case counts" {
  expect sounds_personal(each("pERSONAL", "PriVate", "old pRIVATE.zip"))
}

test "a near miss doesn't hide a word that comes later" {
  expect sounds_personal(each("personality personal", "privatePrivate", "impersonal-private"))
}

test "anything but a letter from A to Z ends a word" {
  expect sounds_personal(each("2026personal7", "ann’s—private", "Personalübersicht"))
  expect not sounds_personal(each("per sonal", "priv8", "prívate", "persona", "rivate"))
}

// The drawn names are built from words, so the model needn't find where one ends.
table Word    | is_personal: Bool {
  personal    | true
  private     | true
  personality | false
  impersonal  | false
  privateer   | false
  persona     | false
  notes       | false
}

type Style = small | capitals | title

table Gap    | text: Str {
  space      | " "
  underscore | "_"
  dot        | "."
  digit      | "2"
  dash       | "—"
  camel_case | ""
}

test "a drawn name is personal just if one of its words is" (words: List<(Gap, Style, Word)>) {
  var name = ""
  for (gap, style, word) in words {
    name.add(gap.text)
    name.add(match if gap is :camel_case { Style.title } else { style } {
      :small => word.name
      :capitals => word.name.upper_ascii()
      :title => "{word.name[..1].upper_ascii()}{word.name[1..]}"
    })
  }

  expect sounds_personal(name) == words.any(((_, _, word)) => word.is_personal)
}
