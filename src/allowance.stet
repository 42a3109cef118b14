// What people earn under the office's tables.
import json { Json }
import sql { Row }
import time { Date }

pub type Money = Decimal(2)

pub type Capacity = crew | guest | child
pub Capacity is Json
pub Capacity is Row

// What one person earns in a day, in a category's base units.
pub type Daily = Int where 0 <= it <= 1_000_000

// The duty on 1,000 base units, which is a litre, a kilogram or a thousand pieces.
pub type DutyRate = Money where 0 <= it <= 100_000

pub data Terms is Json, Row { crew: Daily, guest: Daily, child: Daily, duty_per_1000: DutyRate }

// A row of a category's table, which is in force until a later one starts.
pub data Rate is Json, Row { starts_on: Date, terms: Terms }
