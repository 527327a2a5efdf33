// Numbers in sentences: how a drift is worded, and which words have to stay on one line.

// `drift` is in meters with the spin. There's none to tell of if it rounds to 0 cm.
pub fn describe_drift(drift: F64) -> Text? {
  centimeters = (drift.abs() * 100.0).round()
  if centimeters == 0.0 { return none }
  way = if drift > 0.0 { "with the spin" } else { "against the spin" }
  if centimeters < 100.0 { return "{centimeters.to_fixed(0)} cm {way}" }
  "{drift.abs().to_fixed(1)} m {way}"
}

const units: List<Text> = ["cm", "m", "s", "seconds", "blocks"]

// A measure is a number with its unit, such as "15.2 m".
pub data Phrase { text: Text, is_measure: Bool = false }

// Put end to end, the phrases are the sentence again.
pub fn phrases_of(sentence: Str) -> List<Phrase> {
  words = sentence.split(' ').list()
  var phrases = List<Phrase>(), plain = "", at = 0
  while at < words.size {
    if at > 0 { plain.add(" ") }
    if words.get(at + 1) is some(next) and is_number(words[at]) and is_unit(next) {
      phrases.push(Phrase { text: plain })
      phrases.push(Phrase { text: "{words[at]} {next}", is_measure: true })
      plain = ""
      at += 2
    } else {
      plain.add(words[at])
      at += 1
    }
  }

  phrases.push(Phrase { text: plain })
  phrases
}

fn is_number(word: Str) -> Bool { word.to_float() is not none }

fn is_unit(word: Str) -> Bool {
  units.has(word.strip_suffix(".") else word.strip_suffix(",") else word)
}
