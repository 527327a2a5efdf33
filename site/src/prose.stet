// Text whose lines never break between a number and its unit.
import ./rules/phrases

pub view Prose(text: Str) {
  for i, phrase in phrases.phrases_of(text) key i {
    if phrase.is_measure { <span class="measure">{phrase.text}</span> } else { {phrase.text} }
  }
}
