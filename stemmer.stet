// Reduces words to shared search stems through stages of suffix rules.

pub module

import ./conditions
import ./stages

pub type Alphabet = conditions.Alphabet
pub type Condition = conditions.Condition
pub type Sound = conditions.Sound
pub type Rule = stages.Rule
pub type Stage = stages.Stage
