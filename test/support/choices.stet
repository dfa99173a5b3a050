// Makes the inputs of tests, by drawing from lists or by filling in patterns.
import random { Rng }

pub fn pick<T: Copy>(choices: [T], edit rng: Rng) -> T {
  rng.choice(choices) else panic("there's nothing to choose from")
}

// In `listed`, a space separates the choices, and _ stands for a space.
pub fn words_in(listed: Str) -> List<Text> { listed.words().map(word => word.replace("_", " ")) }

pub fn pick_word(listed: Str, edit rng: Rng) -> Text { pick(words_in(listed), edit rng) }

// Each of the patterns, with each of the fillings in place of its @.
pub fn filled(patterns: [Text], fillings: [Text]) -> List<Text> {
  patterns.flat_map(pattern => fillings.map(filling => pattern.replace("@", filling)))
}
