expect normalize(" Leeuw\u{a0}") == "leeuw"
expect normalize("Den   Haag") == "den haag"
expect normalize("Ĳs") == "ijs"
expect normalize("ZEEE\u{308}N") == "zeeën"
expect normalize("auto’s") == "auto's"
expect normalize("zie\u{ad}ken\u{ad}huis") == "ziekenhuis"
expect normalize("één") != normalize("een")
expect normalize(" ") is none
expect normalize("kat\u{0}") is none
expect normalize("a".repeat(400)) is not none and normalize("a".repeat(401)) is none
expect normalize("\u{1d41a}\u{ad}".repeat(400)) == "a".repeat(400)

expect length("zeeën") == 5 and length("ijs") == 3

test "a stored word is found again by its own spelling" (typed: Text) {
  if normalize(typed) is some(word) { expect normalize(word) == word }
}

// Each mark, and the one on a keyboard that a reader takes it for.
const look_alikes: List<(Text, Text)> = [
  ("\u{2018}", "'"),
  ("\u{2019}", "'"),
  ("\u{201b}", "'"),
  ("\u{2bc}", "'"),
  ("\u{2010}", "-"),
]

test "every character that stands for an apostrophe or a hyphen is spelled as the plain one" {
  for code in 0..0x2_0000 {
    char = Char.of(u32(code)) else continue
    expanded = unicode.nfkc("{char}")
    for (mark, plain) in look_alikes {
      if expanded.contains(mark) {
        expect normalize("a{char}b") == "a{expanded.replace(mark, plain)}b"
      }
    }
  }
}
