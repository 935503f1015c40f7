// The season's figures, as the page words them.
import ./rules/season { morning_count }

pub fn spare_tries(count: Int) -> Text {
  if count == 0 { "No spare tries" } else { count.with_noun("spare try", "spare tries") }
}

const small_numbers: List<Text> = [
  "no", "one", "two", "three", "four", "five", "six", "seven", "eight", "nine",
]

// A count under ten is written as a word.
pub fn spelled(count: Int) -> Text { small_numbers.get(count) else "{count}" }

fn capitalized(words: Str) -> Text { words[..1].upper_ascii() + words[1..] }

pub const season_length = capitalized("{spelled(morning_count)} mornings")
