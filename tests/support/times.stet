// Moments and clocks for the tests and the scripts.

import time
import tzdata
import zone { Zone }

pub fn at(text: Str) -> Moment {
  require time.parse(text) is not none

  time.parse(text) else panic("a bad time")
}

pub fn load(name: Str) -> Zone {
  require tzdata.load(name) is not none

  tzdata.load(name) else panic("no such zone")
}

pub fn new_york() -> Zone { load("America/New_York") }

pub fn utc() -> Zone { Zone.new_utc() }
