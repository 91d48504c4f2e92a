import ./levels { Levels }

pub fn ions(calcium: F64, alkalinity: F64, magnesium: F64) -> Levels {
  Levels { calcium, alkalinity, magnesium }
}
