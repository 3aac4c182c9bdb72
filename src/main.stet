// longseries --source URL --as-of DATE [--frequency FREQUENCY] [--out FILE]
import cli
import io
import settings
import system
import time
import ./period { Frequency }
import ./report
import ./source { BadFile, NoRelease }

// Splices the releases that were available on a date into one history for each industry.
data Options {
  source: cli.Setting,             // the address of the folder that holds catalog.json
  as_of: time.Date,                // use only what was published on or before this day
  frequency: Frequency = :annual,  // which releases to use
  out: cli.File?,                  // write the CSV here, and not to standard output
}

Options is cli.Cli {
  source as "--source URL",
  as_of as "--as-of DATE",
  frequency as "--frequency",
  out as "-o --out FILE"
}

table Failure | exit_code: u8 {
  no_release  | 1
  bad_option  | 2
  bad_source  | 3
  lost_output | 4
}

fn stop(failure: Failure, message: Str) -> u8 {
  io.report(failure.exit_code, "longseries: {system.unquoted_line(message)}")
}

fn main() -> u8 {
  // The history is that of the chosen day, and nothing is written until all of it has arrived.
  claim before source.Server.history(_, as_of, frequency) {
    any cli.read<Options>(_, _, _, _, _) returned chosen {
      as_of == chosen.as_of and frequency == chosen.frequency
    }
  }

  claim before io.save_or_print(_, _) { source.Server.history returned _ }

  claim before report.write(written, labels, _) {
    last source.Server.history(_, _, frequency) returned fetched
      and identical(written, fetched)
      and labels == frequency
  }

  options = cli.read<Options>("longseries") catch e { return cli.report(e) }
  url = settings.parse_url(options.source.setting())
    else return stop(:bad_option, "--source must be an http or https URL")
  server = source.at(url) catch e { return stop(:bad_option, "--source: {e.operator_message()}") }

  history = server.history(options.as_of, options.frequency) catch e {
    return match e {
      NoRelease(_) =>
        stop(:no_release, "no {options.frequency.name} release was available on {options.as_of}")
      BadFile(bad) => stop(:bad_source, "can't use {bad.file}: {bad.reason}")
    }
  }

  io.save_or_print(
    options.out?.path(),
    add => report.write(history, options.frequency, add),
  ) catch e {
    return stop(:lost_output, "can't write the result: {e.text()}")
  }

  0
}
