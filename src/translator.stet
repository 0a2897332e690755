// What a translator has offered to do.
import ./languages { Pair }

pub type Pairs = List<Pair> where 1 <= it.size <= 1_000

// In tasks per day. A translator with a capacity of 0 is pausing.
pub type Capacity = Int where 0 <= it <= 1_000_000

pub data Translator { pairs: Pairs, daily_capacity: Capacity }
