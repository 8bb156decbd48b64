// The clerk's own date.
import system
import time { Date }
import zone

// The time zone in TZ or the machine's settings can't be used.
pub data BadZone { message: Text }

// Australia's date is ahead of UTC's for much of the working day.
pub fn today() -> Date {
  here = zone.local(system.time_zone()) catch e { fail BadZone { message: "{e}" } }
  here.to_local(Clock.now()).date
}
