// Helpers that let tests write days as dates.
import time { Date }
import ./calendar { Day, Span }

pub fn date(text: Str) -> Date { Date.parse(text) else panic("a test writes only real dates") }

pub fn day(text: Str) -> Day { date(text).day_number() }

pub fn span(first: Str, last: Str) -> Span { Span { first: day(first), last: day(last) } }
