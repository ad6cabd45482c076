// rotation [FILE] [--searches N] [--log TIME]
//
// Reads a shift from the named file, or from standard input if there's none, and prints a draft
// rotation, or the log that it would leave by some time.
import cli
import io
import system
import ./planner
import ./position_log
import ./report
import ./shift_file

// Drafts a rotation of controllers through tower positions and breaks.
data Options {
  file: cli.File?,  // the shift; standard input if it's left out
  // more take longer, and may find a better rotation
  searches: planner.Searches = planner.default_searches,
  log: Text?,  // print the log up to this time, in place of the draft
}

Options is cli.Cli {
  file as "FILE", searches as "--searches N", log as "--log TIME"
}

const exit_gaps: u8 = 1
const exit_bad_input: u8 = 2
const exit_output_lost: u8 = 3

// Prints the message on standard error, with any control characters escaped, and returns the code.
fn report_error(exit_code: u8, message: Str) -> u8 {
  io.report(exit_code, "rotation: {system.unquoted_line(message)}")
}

fn main() -> u8 {
  // Once there's a draft, 0 means that it has no gap, and 1 that it has one.
  claim every planner.plan(_, _) returned draft {
    result == exit_output_lost or result == if draft.has_unstaffed_minute() { 1 } else { 0 }
  }

  // A shift that's refused, or a draft that's cut short, never passes for one of those.
  claim result > 1
    or io.reader_or_stdin never called
    or (planner.plan returned _ and io.with_stdout returned _)

  options = cli.read<Options>("rotation") catch e { return cli.report(e) }
  bytes = io.reader_or_stdin(options.file?.path()).read_all() catch e {
    return report_error(exit_bad_input, "{e}")
  }

  text = bytes.utf8() else return report_error(exit_bad_input, "the shift isn't UTF-8 text")
  shift = shift_file.parse(text) catch e {
    place = if e.line is some(line) { "line {line}: " } else { "" }
    return report_error(exit_bad_input, place + e.message)
  }

  var log_end: Int? = none
  if options.log is some(time) {
    log_end = position_log.end_minute(shift, time) else {
      limits = "after {shift.format_time(shift.now())} and by {shift.format_time(shift.length)}"
      return report_error(exit_bad_input, "--log needs a time {limits}, not '{time}'")
    }
  }

  rotation = planner.plan(shift, options.searches)
  output = if log_end is some(end) {
    position_log.render(rotation, end)
  } else {
    report.render(rotation)
  }

  io.with_stdout(add => add(output)) catch e {
    return report_error(exit_output_lost, "the output is incomplete: {e.text()}")
  }

  if rotation.is_fully_covered() { 0 } else { exit_gaps }
}
