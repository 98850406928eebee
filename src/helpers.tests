// Helpers for the tests of several modules. Unlike the models, they call the program's own code.
import ./agency { Agency }
import ./calendar { Day, read_day }
import ./entries { Mistake }
import ./listing
import ./plan { Plan }

pub const spring: Str = embed "../examples/spring.txt"

pub fn on(text: Str) -> Day { read_day(text) else panic("a test's dates are valid") }

// Returns the line and message of the mistake that `read` finds, or "none".
pub fn mistake_in<T>(read: fn(Str) -> T fails Mistake, text: Str) -> Text {
  _ = read(text) catch e { return "{e.line}: {e.message}" }
  "none"
}

pub fn plan_of(made_up: Agency) -> Plan {
  today = made_up.date(made_up.today).day_number()
  Plan(listing.read(made_up.listing()).market, made_up.start.day_number(), today)
}
