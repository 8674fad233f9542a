import random
import ./helpers/layouts { jumbled, little_echo, open_city }

const echo = "4x3.B2.D2sC2w.332232301144-TGl0dGxlIEVjaG8.153"

// If this fails, links that people have shared, and the stars that they've saved, are lost.
test "a town is spelled as it always was" {
  expect write(Draft { name: "Little Echo", layout: little_echo() }) == echo
  expect read(echo) == Draft { name: "Little Echo", layout: little_echo() }
}

test "any town reads back, under any name" (seed: Int, text: Text) {
  built = Draft { name: draft.name_from(text), layout: jumbled(seed) }
  expect read(write(built)) == built
}

test "a layout's spelling doesn't depend on the order that it was built in" (seed: Int) {
  var rng = random.new(seed), parts = jumbled(seed).parts
  parts.streets = Set.of(rng.sample(parts.streets.keys(), parts.streets.size))
  parts.lake = Set.of(rng.sample(parts.lake.keys(), parts.lake.size))
  expect Layout.of(parts).map(it => write_layout(it)) == write_layout(jumbled(seed))
}

test "a word that's cut short, or has one character changed, is no town at all" {
  city = Draft { name: "Zoë's 🦆", layout: open_city("A1>B1 B2>B3 C3>D3 E2>E1 A5>A4") }
  word = each(echo, write(city))
  for at in 0..word.size {
    expect read(word[..at]) is none
    for byte in 32..127 {
      if byte != word[at] {
        expect read("{word[..at]}{Char(u8(byte))}{word[at + 1..]}") is none
      }
    }
  }
}

test "a word with the right check number still has to be well made" {
  expect read_with_check("4x3.B2.D2sC2w.332232301144-") is not none
  for body in [
    "",
    "4x3.B2.D2sC2w.332232301144",
    "4x3.B2.D2sC2w.33223230114-",
    "4x3.B2.D2sC2w.332232301148-",
    "4x3.B2.D2sC2w.332332301144-",  // A street runs off the edge.
    "4x3.B2.D2sC2.332232301144-",
    "4x3.B2.D2sC2x.332232301144-",
    "4x3.B2.D2sZ9w.332232301144-",
    "4x3.B.D2sC2w.332232301144-",
    "4x3.ë.D2sC2w.332232301144-",
    "4x3.B2.D2sC2w.332232301144-_w",  // The name isn't UTF-8.
    "4x3.B2.D2sC2w.332232301144-{codec.base64_url("a".repeat(25))}",
    "9223372036854775807x3.B2.D2sC2w.332232301144-",
  ] {
    expect read_with_check(body) is none
  }
}

fn read_with_check(body: Str) -> Draft? { read("{body}.{check_number(body)}") }
