// Plans a reef tank's daily doses of calcium, alkalinity and magnesium.

pub module

import ./levels

pub type Ion = levels.Ion
pub type Levels = levels.Levels
