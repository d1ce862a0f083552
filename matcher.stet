// Pairs a startup's payments with its processor's confirmations as both stream in.

import ./core/record

pub type Record = record.Record
