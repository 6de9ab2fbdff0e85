// The command that drives the library: it reads a case, and prints its statement or its totals.

must only panic explicitly

import cli
import io
import json
import remeasure { ByWorker, Case, Slip, Statement, UnlistedWorker, WorkerId }

// Recalculates wages on village works after an open meeting. Reads the case, in JSON, from FILE or
// from standard input.
data Options {
  file: cli.File?,
  by_worker: Bool,       // print each worker's totals over all crews, in place of the statement
  worker: cli.AnyText?,  // print just this worker's slip, in place of the statement
} where not by_worker or worker is none, "--by-worker and --worker can't be used together"

Options is cli.Cli { file as "FILE", worker as "--worker ID" }

fn main() -> u8 {
  options = cli.read<Options>("remeasure") catch e { return cli.report(e) }
  source = io.reader_or_stdin(options.file?.path()).read_all() catch e {
    return io.report(2, "remeasure: {e}")
  }

  text = answer(Statement(Case.from_json(source)), options) catch e {
    place = if e is json.Error { offset: some(offset), .. } {
      before = source.slice(0, offset) else panic("an error's offset is within the source")
      "line {before.count(byte => byte == '\n') + 1}: "
    } else {
      ""
    }

    io.print_error("remeasure: {place}{e}")
    return if e is UnlistedWorker(_) { 2 } else { 1 }
  }

  io.write_stdout(text) catch e { return io.report(3, "remeasure: output was lost: {e}") }
  0
}

fn answer(statement: Statement, options: Options) -> Text {
  if options.by_worker { return remeasure.render_by_worker(ByWorker(statement)) }
  if options.worker is some(id) {
    return remeasure.render_slip(Slip(statement, WorkerId(id.text())))
  }

  remeasure.render(statement)
}
