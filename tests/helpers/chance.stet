// Random choices, for the tests and the scripts.

import random

pub fn one_of(edit rng: random.Rng, choices: [Int]) -> Int { choices[rng.below(choices.size)] }
