import ./agency { Agency, seed_count }
import ./calendar { day_text }
import ./helpers { on, plan_of }
import ./listing
import ./truth { Truth }

test "a step's limits are those that trying each due date finds" {
  seed = each(0..seed_count)
  made_up = Agency(seed)
  truth = Truth(made_up)
  start = made_up.start.day_number()
  var plan = plan_of(made_up)
  var fallen = List<Int>()
  if seed % 3 == 0 {
    withdrawn = seed / 3 % made_up.people.size
    plan.withdraw(Size(withdrawn))
    fallen = truth.stopped_by(withdrawn)
  }

  slack = Slack(plan)
  for home, sale in plan.market.sales {
    for at, step in sale.steps {
      found = slack.limits(home).map(
        limits => (
          limits.needed_by - start,
          limits.days_to_spare(plan, step),
          limits.last_chance.map(day => day - start),
        )
      )
      expect found == truth.limits_of(home, at, fallen)
        .map(limits => (limits.needed_by, limits.to_spare, limits.last_chance?.day))
    }
  }
}

fn last_chance_with(closed: Str, available: Str) -> Text? {
  listed =
    listing.read("closed: {closed}\nproperty: Elm\nseller: Ann\nparty: Ann\navailable: {available}")
  start = on("2027-03-01")
  limits = Slack(Plan(listed.market, start, today: start)).limits(0) else panic("Elm has a date")
  limits.last_chance.map(day => day_text(day))
}

test "the end of the calendar is no last chance, whichever weekdays are closed" {
  closed = each("Sunday", "Friday", "Tuesday, Wednesday, Thursday, Friday, Saturday, Sunday")
  expect last_chance_with(closed, each("any day", "from 9999-12-01")) is none
}

test "a last chance may be far off, or come from an office that closes for good" {
  expect last_chance_with("Sunday", "until 9999-12-30") == "Thu 30 Dec 9999"
  expect last_chance_with("Sunday, from 2027-04-05", "any day") == "Sat 3 Apr 2027"
}
