// What's fixed for a whole plan.

import ./levels { Ion, Levels }
import ./limits { are_max_doses, limit_covers }
import ./tank { Tank, are_levels }

pub data Setup {
  tank: Tank,
  // A level has arrived when it's from its target up to this.
  ceiling: Levels,
  // The most that a level may move in 24 hours.
  cap: Levels,
  // How far the keeper's limits let each additive raise its level in a day.
  max_dose: Levels,
}

pub spec fn Setup.is_valid(self) -> Bool {
  @tank.is_valid()
    and are_levels(@ceiling)
    and (every ion: Ion { @tank.allows_ceiling(@ceiling, ion) })
    and are_levels(@cap)
    and are_max_doses(@max_dose)
    and every ion: Ion { limit_covers(@max_dose.get(ion), @tank.consumption.get(ion)) }
}
