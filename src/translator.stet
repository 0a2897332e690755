// What a translator has registered to do.
import ./languages { Pair }

// In tasks per day. A translator with a capacity of 0 is pausing.
pub type Capacity = Int where 0 <= it <= 1_000_000

pub data Translator { pairs: Set<Pair>, daily_capacity: Capacity }
