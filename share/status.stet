// A count's stage, which says whose turn it is.
pub type Status = counting | returned | in_review | closed

pub fn Status.is_with_storekeepers(self) -> Bool { self is :counting | :returned }
