// The reasons that notices give for their Hours. They're kept beside a notice and not in it, so the
// engine never sees them, and they can't make a conflict or change an hour.
pub module

import ./values { DateRange }

// Reasons, in the order written, and the dates whose Hours they're given with.
pub data Explanation { dates: List<DateRange>, reasons: List<Text> }
