// Listings that are refused, and text that was pasted in from elsewhere.
import random { Rng }
import server/scenarios { run_command, write_file }
import ../agency { Agency, seed_count }
import ../helpers { spring }
import ./tool { expect_printed, one_sale, refusal, spring_report, with_tool }

test "someone who is free from one day until another isn't dated before them" with scenarios {
  with_tool(() => {
    april = "Bo\navailable: from 2027-04-01, until 2027-04-30"
    write_file("april", one_sale.replace("Bo\navailable: any day", april))
    expect run_command("report april --from 2027-03-01") == refusal(
      1,
      "line 7: 'until 2027-04-30' can't limit the dates before it, so write them as one period",
    )
  })
}

test "dates that are added below 'any day' are refused, and not ignored" with scenarios {
  listed = """
    property: 1 Ash Road
      seller: Bea
      buyer: Al
    party: Al
      available: any day
    party: Bea
      available: any day
      available: 2026-04-01 to 2026-04-30
    """

  with_tool(() => {
    write_file("listed", listed)
    expect run_command("report listed --from 2026-03-02") == refusal(
      1,
      "line 8: '2026-04-01 to 2026-04-30' is inside 'any day', so take out 'any day' if Bea can't move on all those days, or else take out '2026-04-01 to 2026-04-30'",
    )
  })
}

test "a step that's marked as done below its 'todo' is refused, and not waited for" with scenarios {
  listed = """
    property: 1 Ash Road
      seller: Bea
      buyer: Al
      todo: Survey
      due: 2026-03-10
      done: survey
    party: Al
      available: any day
    party: Bea
      available: any day
    """

  with_tool(() => {
    write_file("listed", listed)
    expect run_command("report listed --from 2026-03-02") == refusal(
      1,
      "line 6: 'Survey' is both to do and done, so take out the 'todo:' on line 4 and any 'due:' for it, or if it isn't finished, take out the 'done:' on line 6",
    )
  })
}

test "a name can't send commands to the terminal" with scenarios {
  with_tool(() => {
    write_file("odd", one_sale.replace("Ann", "A\u{1b}[2Jnn"))
    result = run_command("report odd")
    expect result.exit_code == 0 and not result.stdout.has('\u{1b}')
  })
}

test "a line that follows a soft line break is read as its own, and not as part of an address"
    with scenarios {
  with_tool(() => {
    listed = one_sale.replace("Elm\nseller: Ann\nbuyer: Bo", "Elm\u{2028}buyer: Bo\nseller: Ann")
    write_file("pasted", listed + "\nsell first: no\nproperty: Oak\nseller: Bo")
    printed = run_command("report pasted --client Ann").stdout
    expect not printed.contains("Bo")
    expect printed.contains("Ann (you) -> Party 1")
  })
}

test "a no-break space is a space" with scenarios {
  with_tool(() => {
    write_file("twice", spring + "property: 7\u{a0}Orchard Close\nseller: Ruth Adler")
    expect run_command("report twice")
      == refusal(1, "line 94: 7 Orchard Close is already listed on line 20")

    write_file("pasted", spring.replace(" ", "\u{a0}"))
    expect run_command("report pasted --from 2027-03-01").stdout == spring_report
    expect run_command("report spring --client Priya\u{a0}Shah")
      == run_command("report spring --client 'Priya Shah'")
  })
}

test "a name that was pasted with direction marks is found, and prints without them"
    with scenarios {
  listed = """
    property: 12 Elm Road\u{200f}
      seller: Ann Shah
      buyer: \u{2068}Bo Larsen\u{2069}
    party: \u{200e}Ann Shah
      available: any day
    party: Bo Larsen
      available: any day
    """

  expect_printed(
    listed,
    "report --from 2027-03-01 --client '\u{202a}Ann Shah\u{202c}'",
    """
      Your chain, Ann Shah
      Earliest workable dates from Mon 1 Mar 2027, if every step is finished in time

      Chain 1: 1 sale, complete by Mon 1 Mar 2027
        Mon 1 Mar 2027       Home 1 (your sale)
                             Ann Shah (you) -> Party 1

      """,
  )
}

const marks =
  "\u{61c}\u{200e}\u{200f}\u{202a}\u{202b}\u{202c}\u{202d}\u{202e}\u{2066}\u{2067}\u{2068}\u{2069}"

// Puts direction marks at both ends of the text, and at random places in it.
fn with_marks(text: Str, edit rng: Rng) -> Text {
  choices = marks.char_list()
  var marked = ""
  for c in text.chars {
    while marked.is_empty() or rng.chance(0.2) {
      marked.push_char(choices[rng.below(choices.size)])
    }

    marked.push_char(c)
  }

  marked.push_char(choices[rng.below(choices.size)])
  marked
}

test "direction marks change nothing, wherever they are in the listing or in a name"
    with scenarios {
  seed = each(0..seed_count)
  made_up = Agency(seed).with_notes(seed)
  var rng = random.new(seed)

  // Some runs end in a mistake, whose message and line number have to be the same too.
  listed = "\u{feff}"
    + made_up.listing().replace("\n", "\r\n")
    + if seed % 10 == 0 { "\r\nbuyer: Bo" } else { "" }
  name: Text = if seed % 10 == 1 {
    "No One"
  } else {
    made_up.people[seed % made_up.people.size].name
  }

  (marked_listing, marked_name) = (with_marks(listed, edit rng), with_marks(name, edit rng))
  with_tool(() => {
    write_file("plain", listed)
    write_file("marked", marked_listing)
    for (command, option) in [("report", "--client"), ("draw", "--withdraw")] {
      expect run_command("{command} marked --from {made_up.start} {option} \"{marked_name}\"")
        == run_command("{command} plain --from {made_up.start} {option} \"{name}\"")
    }
  })
}
