// Values that several modules' tests share.
import time { Date }

pub fn date(text: Str) -> Date { Date.read(text) else panic("that's not a date") }
