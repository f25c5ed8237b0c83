// Draws from a list, for the tests that make random input.

import random

pub fn pick(edit rng: random.Rng, choices: [Text]) -> Text { choices[rng.below(choices.size)] }
