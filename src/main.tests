// These tests run the real main on a simulated machine.
import random { Rng }
import server/scenarios { CommandResult, move_clock, read_file, run_command, write_file }
import ./agency { Agency, days_listed, indexes, seed_count }
import ./chase { expect_chase }
import ./helpers { spring }
import ./picture { expect_picture }
import ./report { expect_report }
import ./truth { Truth }
import ./view { View }
import ./scenes/tool {
  expect_printed, march, one_sale, refusal, set_today, spring_report, with_tool,
}

test "the example's report is printed or saved" with scenarios {
  with_tool(() => {
    expect run_command("report spring --from 2027-03-01") == CommandResult { stdout: spring_report }
    expect run_command("report spring --from 2027-03-01 --out saved") == CommandResult {}
    expect read_file("saved") == spring_report
  })
}

test "a second withdrawal or client is refused, and doesn't replace the first" with scenarios {
  option = each("--withdraw", "--client")
  with_tool(() => {
    expect run_command("report spring {option} 'Tom Okafor' {option} 'Ruth Adler'")
      == refusal(2, "{option} was given twice (see --help)")
  })
}

test "dates begin today unless --from says otherwise" with scenarios {
  with_tool(() => {
    now = calendar.day_text(time.date(Clock.now()).day_number())
    expect run_command("report one").stdout.contains("1 sale, complete by {now}\n")
  })
}

test "someone who is free from one day until another isn't dated before them" with scenarios {
  with_tool(() => {
    april = "Bo\navailable: from 2027-04-01, until 2027-04-30"
    write_file("april", one_sale.replace("Bo\navailable: any day", april))
    expect run_command("report april --from 2027-03-01") == refusal(
      1,
      "line 7: 'until 2027-04-30' can't limit the dates before it, so write them as one period",
    )
  })
}

test "with no time zone, --from is needed, and a step is overdue once it is everywhere"
    with scenarios {
  with_tool(() => {
    set_today(march(3))
    expect run_command("TZ=Nowhere report spring").exit_code == 2
    move_clock(23h)
    expect run_command("TZ=Nowhere report spring --from 2027-04-01").stdout
      .contains("(due Wed 3 Mar")
    move_clock(2h)
    expect run_command("TZ=Nowhere report spring --from 2027-04-01").stdout
      .contains("(overdue since Wed 3 Mar")
  })
}

test "a name can't send commands to the terminal" with scenarios {
  with_tool(() => {
    write_file("odd", one_sale.replace("Ann", "A\u{1b}[2Jnn"))
    result = run_command("report odd")
    expect result.exit_code == 0 and not result.stdout.has('\u{1b}')
  })
}

test "a line that follows a soft line break is read as its own, and not as part of an address"
    with scenarios {
  with_tool(() => {
    listed = one_sale.replace("Elm\nseller: Ann\nbuyer: Bo", "Elm\u{2028}buyer: Bo\nseller: Ann")
    write_file("pasted", listed + "\nsell first: no\nproperty: Oak\nseller: Bo")
    printed = run_command("report pasted --client Ann").stdout
    expect not printed.contains("Bo")
    expect printed.contains("Ann (you) -> Party 1")
  })
}

test "a no-break space is a space" with scenarios {
  with_tool(() => {
    write_file("twice", spring + "property: 7\u{a0}Orchard Close\nseller: Ruth Adler")
    expect run_command("report twice")
      == refusal(1, "line 94: 7 Orchard Close is already listed on line 20")

    write_file("pasted", spring.replace(" ", "\u{a0}"))
    expect run_command("report pasted --from 2027-03-01").stdout == spring_report
    expect run_command("report spring --client Priya\u{a0}Shah")
      == run_command("report spring --client 'Priya Shah'")
  })
}

test "a name that was pasted with direction marks is found, and prints without them"
    with scenarios {
  listed = """
    property: 12 Elm Road\u{200f}
      seller: Ann Shah
      buyer: \u{2068}Bo Larsen\u{2069}
    party: \u{200e}Ann Shah
      available: any day
    party: Bo Larsen
      available: any day
    """

  expect_printed(
    listed,
    "report --from 2027-03-01 --client '\u{202a}Ann Shah\u{202c}'",
    """
      Your chain, Ann Shah
      Earliest workable dates from Mon 1 Mar 2027, if every step is finished in time

      Chain 1: 1 sale, complete by Mon 1 Mar 2027
        Mon 1 Mar 2027       Home 1 (your sale)
                             Ann Shah (you) -> Party 1

      """,
  )
}

test "dates that are added below 'any day' are refused, and not ignored" with scenarios {
  listed = """
    property: 1 Ash Road
      seller: Bea
      buyer: Al
    party: Al
      available: any day
    party: Bea
      available: any day
      available: 2026-04-01 to 2026-04-30
    """

  with_tool(() => {
    write_file("listed", listed)
    expect run_command("report listed --from 2026-03-02") == refusal(
      1,
      "line 8: '2026-04-01 to 2026-04-30' is inside 'any day', so take out 'any day' if Bea can't move on all those days, or else take out '2026-04-01 to 2026-04-30'",
    )
  })
}

test "a step that's marked as done below its 'todo' is refused, and not waited for" with scenarios {
  listed = """
    property: 1 Ash Road
      seller: Bea
      buyer: Al
      todo: Survey
      due: 2026-03-10
      done: survey
    party: Al
      available: any day
    party: Bea
      available: any day
    """

  with_tool(() => {
    write_file("listed", listed)
    expect run_command("report listed --from 2026-03-02") == refusal(
      1,
      "line 6: 'Survey' is both to do and done, so take out the 'todo:' on line 4 and any 'due:' for it, or if it isn't finished, take out the 'done:' on line 6",
    )
  })
}

test "each way to fail has its exit code" with scenarios {
  command = each("report", "chase")
  with_tool(() => {
    write_file("bad", "property: Elm\nseller: Ann")
    expect run_command("{command} bad") == refusal(1, "line 2: there's no 'party: Ann'")
    expect run_command("{command} gone") == refusal(2, `"gone": no such file or folder`)
    expect run_command("{command} one -o one") == refusal(2, "--out would overwrite the listing")
    expect read_file("one") == one_sale
    expect run_command("{command} one --from March").exit_code == 2
    expect run_command("{command} one -o gone/saved")
      == refusal(3, `"gone/saved": no such file or folder`)
  })
}

fn expect_edition(expected: View) {
  made_up = expected.truth.agency
  set_today(made_up.date(made_up.today))
  write_file("made-up", made_up.listing())
  printed = run_command("report made-up {expected.options()}").stdout
  drawn = run_command("draw made-up {expected.options()}").stdout
  chased = run_command("chase made-up {expected.options()}").stdout
  expect_report(expected, printed)
  expect_chase(expected, chased, printed)
  expect_picture(expected, drawn)
  for word in expected.secrets() {
    expect not printed.contains(word) and not drawn.contains(word) and not chased.contains(word)
  }
}

test "a made-up listing is shown with its own dates, counts, rings and conflicts" with scenarios {
  truth = Truth(Agency(each(0..seed_count)))
  with_tool(() => expect_edition(View(truth)))
}

test "a made-up listing is shown as it would be after a withdrawal" with scenarios {
  seed = each(0..seed_count)
  truth = Truth(Agency(seed))
  with_tool(() => expect_edition(View(truth, withdrawn: seed % truth.agency.people.size)))
}

// Does as `chase` asks, and brings each step that's too late forward to the last chance it's given.
fn brought_forward(shown: View, chased: Str) -> Agency {
  var mended = shown.truth.agency
  for edit home in mended.homes {
    for edit task in home.tasks {
      entry = chased.cut_text("Too late             {home.address}: {task.text}\n").1 else continue
      last_chance = entry.lines()[1]
      task.due = indexes(days_listed).first_where(day => last_chance.contains(shown.day(day)))
      expect task.due is not none
    }
  }

  mended
}

test "chasing just the steps that are too late dates every sale that finishing them all would"
    with scenarios {
  shown = View(Truth(Agency(each(0..seed_count))))
  with_tool(() => {
    write_file("made-up", shown.truth.agency.listing())
    mended = brought_forward(shown, run_command("chase made-up {shown.options()}").stdout)
    expect Truth(mended).days.map(day => day is none)
      == shown.truth.if_finished().days.map(day => day is none)
  })
}

fn expect_clients_edition(made_up: Agency, seed: Int) {
  people = made_up.people.size
  agents = View(Truth(made_up), withdrawn: if seed % 3 == 0 { seed / 3 % people } else { none })
  with_tool(() => {
    write_file("made-up", made_up.listing())
    agents_report = run_command("report made-up {agents.options()}").stdout
    expect_edition(agents.for_client(seed % people, agents_report))
  })
}

test "a client is shown the truth of their chain, and no word of anyone else's" with scenarios {
  seed = each(0..seed_count)
  expect_clients_edition(Agency(seed), seed)
}

test "no note in an address tells a client of anyone else" with scenarios {
  seed = each(0..seed_count)
  expect_clients_edition(Agency(seed).with_notes(seed), seed)
}

const marks =
  "\u{61c}\u{200e}\u{200f}\u{202a}\u{202b}\u{202c}\u{202d}\u{202e}\u{2066}\u{2067}\u{2068}\u{2069}"

// Puts direction marks at both ends of the text, and at random places in it.
fn with_marks(text: Str, edit rng: Rng) -> Text {
  choices = marks.char_list()
  var marked = ""
  for c in text.chars {
    while marked.is_empty() or rng.chance(0.2) {
      marked.push_char(choices[rng.below(choices.size)])
    }

    marked.push_char(c)
  }

  marked.push_char(choices[rng.below(choices.size)])
  marked
}

test "direction marks change nothing, wherever they are in the listing or in a name"
    with scenarios {
  seed = each(0..seed_count)
  made_up = Agency(seed).with_notes(seed)
  var rng = random.new(seed)

  // Some runs end in a mistake, whose message and line number have to be the same too.
  listed = "\u{feff}"
    + made_up.listing().replace("\n", "\r\n")
    + if seed % 10 == 0 { "\r\nbuyer: Bo" } else { "" }
  name: Text = if seed % 10 == 1 {
    "No One"
  } else {
    made_up.people[seed % made_up.people.size].name
  }

  (marked_listing, marked_name) = (with_marks(listed, edit rng), with_marks(name, edit rng))
  with_tool(() => {
    write_file("plain", listed)
    write_file("marked", marked_listing)
    for (command, option) in [("report", "--client"), ("draw", "--withdraw")] {
      expect run_command("{command} marked --from {made_up.start} {option} \"{marked_name}\"")
        == run_command("{command} plain --from {made_up.start} {option} \"{name}\"")
    }
  })
}
