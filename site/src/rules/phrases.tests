import ./entries
import ./oddity { Oddity }

expect describe_drift(0.004) is none
expect describe_drift(-0.994) == "99 cm against the spin"
expect describe_drift(0.996) == "1.0 m with the spin"

fn measures_in(sentence: Str) -> List<Text> {
  phrases_of(sentence).filter(phrase => phrase.is_measure).map(phrase => phrase.text)
}

expect measures_in("You flew for 7.0 s, and landed 19 cm away, or 15.2 m.")
  == ["7.0 s,", "19 cm", "15.2 m."]

expect measures_in("4 of 12 blocks · 240 m") == ["12 blocks", "240 m"]
expect measures_in("To 20 Meadow End · 8 m") == ["8 m"]
expect measures_in("").is_empty()

type Word = number | unit | other | nothing

test "no word or space is lost or added" (words: List<Word>) {
  sentence = words.map(word => ["15.2", "m,", "spin", ""][Int(word)]).join(" ")
  expect phrases_of(sentence).map(phrase => phrase.text).join("") == sentence
}

// This fails if a story gains a unit that isn't listed.
test "every number in a story is kept with its unit" {
  for phrase in phrases_of(entries.story_of(each(Oddity.all))) {
    expect phrase.is_measure == phrase.text.bytes.any(byte => byte.is_digit())
  }
}
