// The layouts and recordings that several tests use, with or without a server.
import ./recording { parse, Recording }

// `R60` finishes these in 19, 25 and 31 frames.
pub const short: [Str] = ["S..G", "####"]
pub const stroll: [Str] = ["S...G", "#####"]
pub const long_stroll: [Str] = ["S....G", "######"]

// `L60` finishes these in 19 and 25 frames.
pub const short_back: [Str] = ["G..S", "####"]
pub const stroll_back: [Str] = ["G...S", "#####"]

// Nothing finishes this one.
pub const blocked: [Str] = ["S#.G", "####"]

pub fn recording_of(presses: Str) -> Recording { parse(presses) else panic("not a recording") }
