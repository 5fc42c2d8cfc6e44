// The command line, the input and the output. The other modules only compute.
import cli
import io
import system
import ./chance { Limit, NewChance }
import ./compensation { Compensation }
import ./figures { Digits }
import ./headroom { Policy }
import ./night_file
import ./report { report }

const most_bookings_without_warning = 3000

// Works out the chance that a hotel has to turn guests away on one night.
//
// FILE, or else standard input, lists the grades from the lowest to the best, the bookings, and
// any scenarios, whose chances must add up to 100%:
//
//     grade NAME ROOMS
//     scenario NAME CHANCE [new-chance CHANCE] [compensation AMOUNT]
//     booking SIZE GRADE CHANCE [xTIMES] [if SCENARIO CHANCE]...
data Options {
  file: cli.FileOrDash?,
  // what the hotel pays for each room that it refuses, such as 1500 or 99.50
  compensation: Compensation,
  limit: Limit,  // the highest chance of turning anyone away that the desk accepts, such as 5%
  new_chance: NewChance = chance.certain,  // the chance that an extra booking shows up
  exact: Bool,  // print every digit, and round nothing
  total: Bool,  // add a Total row, whose extra bookings are the lowest grade's, not a sum
}

Options is cli.Cli {
  file as "FILE",
  compensation as "--compensation AMOUNT",
  limit as "--limit CHANCE",
  new_chance as "--new-chance CHANCE"
}

fn stop(exit_code: u8, message: Str) -> u8 {
  io.report(exit_code, "overbook: {system.unquoted_line(message)}")
}

// The run goes on even if this line can't be written.
fn warn_of_wait(bookings: Int) {
  Log.line("overbook: the night has {bookings} bookings, so this may take minutes")
}

fn main() -> u8 {
  // A night with a mistake gets no report, and no warning.
  claim if night_file.parse failed _ { result == 1 and io.with_stdout never called }
  claim if night_file.parse failed _ { warn_of_wait never called }

  // A large night gets one warning with its count, before the long work. A smaller one gets none.
  claim before report(forecast, _, _, _, _) {
    parties = forecast.night.grades.sum(grade => grade.bookings.size)
    if parties > 3000 { warn_of_wait(parties) called } else { warn_of_wait never called }
  }

  claim before warn_of_wait(_) { warn_of_wait never called and report never called }

  // Any other night gets one, unless it can't be written.
  claim after night_file.parse(_) returned _ { io.with_stdout called }
  claim if io.with_stdout returned _ { result == 0 }

  // Success means that the report was printed, for the input and the options that were read.
  claim result != 0 or cli.report called or any cli.read<Options>(_, _, _, _, _) returned options {
    any io.Reader.read_all(_, _) returned input {
      io.printed() == report(
        night_file.parse(input),
        options.compensation,
        Policy { limit: options.limit, new_chance: options.new_chance },
        if options.exact { :exact } else { :rounded },
        options.total,
      )
    }
  }

  options = cli.read<Options>("overbook") catch e { return cli.report(e) }
  input = io.reader_or_stdin(options.file?.path()).read_all() catch e { return stop(2, "{e}") }
  forecast = night_file.parse(input) catch invalid { return stop(1, invalid.message()) }
  bookings = forecast.night.booking_count()
  if bookings > most_bookings_without_warning { warn_of_wait(bookings) }

  policy = Policy { limit: options.limit, new_chance: options.new_chance }
  digits: Digits = if options.exact { :exact } else { :rounded }
  text = report(forecast, options.compensation, policy, digits, options.total)
  io.with_stdout(print => print(text)) catch e { return stop(3, "the output is incomplete: {e}") }

  0
}
