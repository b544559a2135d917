// A matrix as a quality lead writes it, with a name for everything.
import json { Json }

pub type Name = Text where 1 <= it.size <= 64
pub type Hours = Decimal(2) where 0 <= it <= 100_000

// A factor's values, each with the bench hours that it adds to a test.
pub type Values = Map<Name, Hours> where 1 <= it.size <= 64
pub type Factors = Map<Name, Values> where 2 <= it.size <= 20

pub data Definition { name: Name, factors: Factors, base_hours: Hours }
pub Definition is Json
