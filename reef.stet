// Plans a reef tank's daily doses of calcium, alkalinity and magnesium.

pub module

import ./levels
import ./problem
import ./tank

pub type Ion = levels.Ion
pub type Levels = levels.Levels
pub type Milliliters = tank.Milliliters
pub type Problem = problem.Problem
pub type Tank = tank.Tank
