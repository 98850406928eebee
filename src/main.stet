// The command: reads a listing, and prints or saves what's made from it.
import cli
import io
import system
import time
import zone
import ./calendar { Day }
import ./edition { Form, Request }
import ./entries { without_direction_marks }
import ./listing
import ./market { PartyId }

// Shows the home sales that wait on one another, and the earliest dates on which they can close.
data Options {
  from: time.Date?,  // the first day on which a sale may close (default: today)
  client: Text?,     // make this party's edition: their chain alone, with everyone else anonymous
  withdraw: Text?,   // show what would fall through if this party withdrew
  out: cli.File?,    // save to this file instead of printing
  command: Command,
}

type Command =
  | draw(listing: cli.File)    // draw the chains as SVG
  | report(listing: cli.File)  // list the chains as text
  | chase(listing: cli.File)   // list the unfinished steps by how long each can slip

Options is cli.Cli {
  from as "--from DATE",
  client as "--client NAME",
  withdraw as "--withdraw NAME",
  out as "-o --out FILE",
  command as "COMMAND"
}

type Failure { exit_code: u8, message: Text }

const bad_listing: u8 = 1
const bad_request: u8 = 2
const lost_output: u8 = 3

fn read_listing(file: cli.File) -> listing.Listing {
  text = io.read_text(file.path()) catch e {
    fail Failure { exit_code: bad_request, message: "{e}" }
  }

  listing.read(text) catch e {
    fail Failure { exit_code: bad_listing, message: "line {e.line}: {e.message}" }
  }
}

fn today(has_start: Bool) -> Day {
  local = zone.local(system.time_zone()) catch e {
    // Then it moves no sale's date. This is the date in the last time zone to reach it.
    if has_start { return time.date(Clock.now() - 12h).day_number() }
    fail Failure { exit_code: bad_request, message: "can't tell today's date, so give --from: {e}" }
  }

  local.to_local(Clock.now()).date.day_number()
}

fn write(output: Str, out: cli.File?, input: cli.File) {
  {
    if out is some(file) and io.is_same_file(file.path(), input.path()) {
      fail Failure { exit_code: bad_request, message: "--out would overwrite the listing" }
    }

    io.save_or_print(out?.path(), add => add(output))
  } catch io.Error(e) {
    fail Failure { exit_code: lost_output, message: "{e}" }
  }
}

fn find_party(listed: listing.Listing, name: Text?) -> PartyId? {
  wanted = without_direction_marks(try name)
  listed.names.find_party(wanted) else fail Failure {
    exit_code: bad_request,
    message: "there's no 'party: {wanted}' in the listing",
  }
}

fn run(options: Options) {
  (form, file) = match options.command {
    :draw(named) => (Form.svg, named)
    :report(named) => (Form.report, named)
    :chase(named) => (Form.chase, named)
  }

  listed = read_listing(file)
  now = today(has_start: options.from is not none)
  request = Request {
    form,
    start: options.from?.day_number() else now,
    today: now,
    client: find_party(listed, options.client),
    withdrawn: find_party(listed, options.withdraw),
  }

  write(edition.make(listed.market, listed.names, request), options.out, file)
}

fn main() -> u8 {
  options = cli.read<Options>("homechain", reject_repeats: true) catch e { return cli.report(e) }
  run(options) catch failure {
    return io.report(failure.exit_code, "homechain: {system.unquoted_line(failure.message)}")
  }

  0
}
