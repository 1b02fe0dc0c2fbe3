// A count's serial tells it from any other count, even one of the same month. Those that were
// started before there were serials are "unnumbered", and all have 0.
pub fn is_numbered(serial: Int) -> Bool { serial != 0 }
