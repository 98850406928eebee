// Makes the whole of what the command prints or saves.
import ./calendar { Day }
import ./chase
import ./client { names_for }
import ./market { Market, PartyId, is_involved, takes_part }
import ./names { Names }
import ./picture
import ./plan { Plan }
import ./report
import ./withdrawals { is_lost_with }

pub type Form = svg | report | chase

pub data Request {
  form: Form,
  start: Day,
  today: Day,
  client: PartyId? = none,
  withdrawn: PartyId? = none,
}

pub fn make(market: Market, real: Names, request: Request) -> Text {
  dated = plan_for(market, request)
  if request.client is some(reader) {
    write(dated, names_for(dated, reader, real.parties[reader]), request.form)
  } else {
    write(dated, real, request.form)
  }
}

fn plan_for(market: Market, request: Request) -> Plan {
  claim result.market == market, result.start == request.start, result.today == request.today
  claim every sale in 0..market.sales.size {
    result.has_fallen(sale)
      == (request.withdrawn is some(party) and is_lost_with(market, sale, party))
  }

  claim request.client is not none or every sale in 0..market.sales.size { result.shows(sale) }
  claim if request.client is some(reader) {
    (every chain in result.chains { is_involved(market, chain.sales, reader) })
      and every sale in 0..market.sales.size {
        if takes_part(market.sales, reader, sale) { result.shows(sale) }
      }
  }

  var dated = Plan(market, request.start, request.today)
  if request.withdrawn is some(party) { dated.withdraw(party) }
  if request.client is some(reader) { dated.keep_chains_of(reader) }
  dated
}

fn write(dated: Plan, shown: Names, form: Form) -> Text {
  match form {
    :svg => picture.svg(dated, shown)
    :report => report.text(dated, shown)
    :chase => chase.text(dated, shown)
  }
}

// Change the title, any step's wording, every address, and every name but the client's own. The
// client's edition stays the same, byte for byte.
pub proof fn client_sees_nobody_else(market: Market, a: Names, b: Names, request: Request) {
  require request.client is some(reader) and a.parties.get(reader) == b.parties.get(reader)

  claim if make(market, a, request) returns first and make(market, b, request) returns second {
    first == second
  }
}
