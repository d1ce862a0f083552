// Short ways for tests to write records. Times are in seconds from `start`.

import ./record { Kobo, Record }

pub const start = Moment.from_seconds(1_799_226_000)

pub fn at(seconds: Int) -> Moment { start + seconds * 1s }

pub fn sample(
  id: Str,
  seconds: Int,
  amount: Kobo = 1_000,
  reference: Str? = none,
  terminal: Str? = none,
  fee: Kobo = 0,
) -> Record {
  Record { id, reference, terminal, amount, fee, time: at(seconds) }
}
