// Short ways for tests to write names and dates.
import ./grid { Block, SquareId }
import ./volunteer { Volunteer }

pub fn person(name: Str) -> Volunteer { Volunteer.read(name) else panic("not a name") }

pub fn square_id(name: Str) -> SquareId { SquareId.read(name) else panic("not a square") }

pub fn block(name: Str) -> Block { Block.read(name) else panic("not a block") }

pub fn day(number: u8) -> Moment { Moment.epoch() + 24h * Int(number) }
