// Loudness readings, and the limits that a delivery spec sets on them.
import json { Json }
import sql { Row }

// Both are exact counts of hundredths. Their bounds are those of the database's columns.
pub type Hundredths = Decimal(2)
pub type Level = Hundredths where -999.99 <= it <= 999.99  // LUFS or dBTP
pub type Margin = Hundredths where 0 <= it <= 999.99       // LU or dB, to either side

pub data Limits is Json, Row { target: Level, tolerance: Margin, peak_ceiling: Level }
