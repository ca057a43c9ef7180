// Asks two hotel suppliers about one stay, and prints the offers that are worth a look.
import cli
import client
import io
import system
import tasks
import time
import web
import ./atlas
import ./borealis
import ./money { Currency }
import ./polling { Findings }
import ./report
import ./room_list { RoomList }
import ./stay { Adults, ChildAge, Stay }

type City = Text where not it.is_blank(), "can't be blank"
type Deadline = Duration where it > 0s, "must be more than 0s"

// Prints each hotel's worthwhile offers for one room. The suppliers are set by ATLAS_URL,
// ATLAS_TOKEN, BOREALIS_URL and BOREALIS_TOKEN.
data Options {
  city: City,
  check_in: time.Date,  // such as 2035-06-10
  check_out: time.Date,
  adults: Adults = 2,
  child_ages: List<ChildAge>,  // once for each child
  currency: Currency = "EUR",
  deadline: Deadline = 30s,  // how long to wait for the suppliers
  rooms: cli.File?,          // a JSON list that says which rooms are the same
} where check_in < check_out, "--check-out must be after --check-in"

Options is cli.Cli {
  city as "CITY"
  child_ages as "--child AGE"
}

fn Options.stay(self) -> Stay {
  Stay {
    city: @city,
    check_in: @check_in,
    check_out: @check_out,
    adults: @adults,
    child_ages: @child_ages,
    currency: @currency,
  }
}

fn search(atlas_api: web.Client, borealis_api: web.Client, options: Options) -> List<Findings> {
  // Neither supplier is left out, so neither can be overlooked in the report or the exit code.
  claim result.size == 2
  claim last atlas.search returned found and identical(found, result[0])
  claim last borealis.search returned found and identical(found, result[1])

  // The report says what went wrong with a supplier, so each failed call needn't be logged too.
  with Http = client.new_pool(quiet: true) {
    (from_atlas, from_borealis) = tasks.all(
      () => atlas.search(atlas_api, options.stay(), options.deadline),
      () => borealis.search(borealis_api, options.stay(), options.deadline),
    )
    [from_atlas, from_borealis]
  }
}

// 0 is a complete list, 3 is a partial one, and 1 means that nothing was learned.
fn exit_code(suppliers: [Findings]) -> u8 {
  claim (result == 0) == suppliers.all(each => each.outcome is :finished)

  if suppliers.all(each => each.outcome is :finished) { return 0 }
  if suppliers.any(each => each.outcome is :finished or not each.book.listings.is_empty()) {
    3
  } else {
    1
  }
}

fn main() -> u8 {
  options = cli.read<Options>("same-room") catch e { return cli.report(e) }
  (atlas_api, borealis_api) = (atlas.from_env(), borealis.from_env()) catch e {
    return io.report(2, "same-room: {e}")
  }

  var rooms = RoomList()
  if options.rooms is some(file) {
    rooms = room_list.read(io.read(file.path())) catch e {
      return match e {
        io.Error(unreadable) => io.report(2, "same-room: {unreadable}")
        else => io.report(2, "same-room: {file}: {system.unquoted_line("{e}")}")
      }
    }
  }

  suppliers = search(atlas_api, borealis_api, options)
  Console.print(report.write(options.stay(), suppliers, Clock.now(), rooms))
  exit_code(suppliers)
}
