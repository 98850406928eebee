// Runs made-up listings through every command, and compares all that's shown with the slow model.
import server/scenarios { run_command, write_file }
import ../agency { Agency, days_listed, indexes, seed_count }
import ../chase { expect_chase }
import ../picture { expect_picture }
import ../report { expect_report }
import ../truth { Truth }
import ../view { View }
import ./tool { set_today, with_tool }

fn expect_edition(expected: View) {
  made_up = expected.truth.agency
  set_today(made_up.date(made_up.today))
  write_file("made-up", made_up.listing())
  printed = run_command("report made-up {expected.options()}").stdout
  drawn = run_command("draw made-up {expected.options()}").stdout
  chased = run_command("chase made-up {expected.options()}").stdout
  expect_report(expected, printed)
  expect_chase(expected, chased, printed)
  expect_picture(expected, drawn)
  for word in expected.secrets() {
    expect not printed.contains(word) and not drawn.contains(word) and not chased.contains(word)
  }
}

test "a made-up listing is shown with its own dates, counts, rings and conflicts" with scenarios {
  truth = Truth(Agency(each(0..seed_count)))
  with_tool(() => expect_edition(View(truth)))
}

test "a made-up listing is shown as it would be after a withdrawal" with scenarios {
  seed = each(0..seed_count)
  truth = Truth(Agency(seed))
  with_tool(() => expect_edition(View(truth, withdrawn: seed % truth.agency.people.size)))
}

// Does as `chase` asks, and brings each step that's too late forward to the last chance it's given.
fn brought_forward(shown: View, chased: Str) -> Agency {
  var mended = shown.truth.agency
  for edit home in mended.homes {
    for edit task in home.tasks {
      entry = chased.cut_text("Too late             {home.address}: {task.text}\n").1 else continue
      last_chance = entry.lines()[1]
      task.due = indexes(days_listed).first_where(day => last_chance.contains(shown.day(day)))
      expect task.due is not none
    }
  }

  mended
}

test "chasing just the steps that are too late dates every sale that finishing them all would"
    with scenarios {
  shown = View(Truth(Agency(each(0..seed_count))))
  with_tool(() => {
    write_file("made-up", shown.truth.agency.listing())
    mended = brought_forward(shown, run_command("chase made-up {shown.options()}").stdout)
    expect Truth(mended).days.map(day => day is none)
      == shown.truth.if_finished().days.map(day => day is none)
  })
}

fn expect_clients_edition(made_up: Agency, seed: Int) {
  people = made_up.people.size
  agents = View(Truth(made_up), withdrawn: if seed % 3 == 0 { seed / 3 % people } else { none })
  with_tool(() => {
    write_file("made-up", made_up.listing())
    agents_report = run_command("report made-up {agents.options()}").stdout
    expect_edition(agents.for_client(seed % people, agents_report))
  })
}

test "a client is shown the truth of their chain, and no word of anyone else's" with scenarios {
  seed = each(0..seed_count)
  expect_clients_edition(Agency(seed), seed)
}

test "no note in an address tells a client of anyone else" with scenarios {
  seed = each(0..seed_count)
  expect_clients_edition(Agency(seed).with_notes(seed), seed)
}
