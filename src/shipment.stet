// Where a restore's drives are sent.

pub type Address = Text where 1 <= it.size <= 500
