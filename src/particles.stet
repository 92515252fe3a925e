// The Korean particles whose form depends on the sound before them.

// How a word ends. ㄹ is set apart from the other consonants because it takes 로 and not 으로.
pub type Ending = vowel | rieul | consonant

pub table Particle | after_consonant: Str | after_vowel: Str {
  subject          | "이"                 | "가"
  topic            | "은"                 | "는"
  object           | "을"                 | "를"
  together         | "과"                 | "와"
  along            | "이랑"               | "랑"
  calling          | "아"                 | "야"
  invoking         | "이여"               | "여"
  toward           | "으로"               | "로"
  either           | "이나"               | "나"
  quoting          | "이라"               | "라"
  is_polite        | "이에요"             | "예요"
  is_casual        | "이야"               | "야"
  was              | "이었"               | "였"
  familiar         | "이"                 | ""
}

pub fn Particle.after(self, ending: Ending) -> Str {
  claim if ending is :vowel { result == @after_vowel }
  claim if ending is :consonant { result == @after_consonant }
  claim if ending is :rieul {
    result == if @after_vowel == "로" { "로" } else { @after_consonant }
  }

  match ending {
    :vowel => @after_vowel
    :rieul if self is :toward => @after_vowel
    :rieul | :consonant => @after_consonant
  }
}

// Finds a particle by its two forms, such as "이/가". Either may come first, since people write
// both 과/와 and 와/과.
pub fn Particle.from_pair(pair: Str) -> Particle? {
  (first, some(second)) = pair.cut('/') else return none
  for particle in Particle.all {
    forms = (particle.after_consonant, particle.after_vowel)
    if forms == (first, second) or forms == (second, first) { return particle }
  }

  none
}
