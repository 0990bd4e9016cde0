// bedding [FILE] [--tolerance GAP] [--margins] [--within ANGLE] [--row]
import cli
import io
import system
import unix { Stderr }
import ./field_file { BadLine, FieldFile }
import ./layout
import ./options { Options }
import ./report { report, withheld_entries }
import ./row { row }
import ./summary { Summary, summarize }

// A row has no room to say why a result is withheld, so its explanations go to standard error.
data Answer { output: List<u8>, explanations: List<Text> = [] }

fn read_poles(operand: cli.FileOrDash?, keeps_measurements: Bool) -> FieldFile {
  // What's returned is one whole reading, and a bad line is the one that the reading met.
  claim read_lines.calls.size <= 1
  claim if succeeds {
    any read_lines returned contents { identical(contents, result) }
  }

  claim if succeeds { result.keeps_measurements == keeps_measurements }
  claim if fails BadLine(told) {
    any read_lines failed BadLine(found) { found == told }
  }

  // A named file is looked at before it's read, and compared with that look afterward.
  spec is_named = operand?.path() is not none
  claim before read_lines { not is_named or io.File.stat returned _ }
  claim if succeeds and is_named {
    after read_lines returned _ { refuse_if_changed returned _ }
  }

  claim before refuse_if_changed(file, at_start) {
    every io.File.stat(seen) returned look { identical(seen, file) and look == at_start }
  }

  path = operand?.path() else return read_lines(io.stdin(), keeps_measurements)

  // It's the open file that's compared, so its name may be removed or given to another.
  file = io.open(path)
  at_start = file.stat()
  contents = read_lines(file.reader(), keeps_measurements) catch e {
    // A change can cause a bad line or an early end, which `File.fail_if_changed` would report
    // in its place.
    refuse_if_changed(file, at_start)
    fail e
  }

  refuse_if_changed(file, at_start)
  contents
}

// Only a regular file is checked, since writing to a pipe changes its time too.
fn refuse_if_changed(file: io.File, at_start: io.Stat) {
  claim if succeeds and at_start.kind is :file {
    any io.File.stat returned now {
      now.size == at_start.size and now.modified == at_start.modified
    }
  }

  if at_start.kind is not :file { return }

  now = file.stat()
  if now.size != at_start.size or now.modified != at_start.modified { fail file.error(:changed) }
}

fn read_lines(take input: io.Reader, keeps_measurements: Bool) -> FieldFile {
  // A failure partway through the file is never taken for its end.
  claim if succeeds {
    io.Reader.each_line returned _ and FieldFile.add_line never failed
  }

  claim if succeeds { result.keeps_measurements == keeps_measurements }
  claim if fails BadLine(told) {
    any FieldFile.add_line failed found { found == told }
  }

  var measurements = FieldFile.new(keeps_measurements)
  spec var lines = List<List<u8>>()
  input.each_line(line => {
    // Every line so far has been added.
    invariant measurements.lines == lines

    spec lines += line.parts('\r')
    measurements.add_line(line)
  })

  // No claim can name the lines that `each_line` passes on, so these two steps state the rules.
  // None of them is bad.
  prove every line in lines { not layout.is_bad(line) }

  // Each measurement among them counts once.
  prove measurements.poles.is_sum_of(layout.poles_on(lines))
  measurements
}

// The row is made from the same summary as the report.
fn format_answer(summary: Summary, options: Options) -> Answer {
  claim if options.row {
    result.output == row(system.raw_name_bytes(options.file_name() else ""), summary)
      and result.explanations == withheld_entries(summary)
  } else {
    result.output == report(summary).bytes and result.explanations.is_empty()
  }

  if not options.row { return Answer { output: report(summary).into_bytes() } }

  name = system.raw_name_bytes(options.file_name() else "")
  Answer { output: row(name, summary), explanations: withheld_entries(summary) }
}

// The name tells apart the files in a loop. `io.print_error` would ignore a write that fails.
fn explain(options: Options, explanations: [Text]) {
  name = system.unquoted_line(options.file_name() else "standard input")
  written = Stderr.write("bedding: {name}\n{explanations.join("\n")}\n")
  if written is :failed(reason) { fail io.Error { path: "standard error", reason } }
}

fn complain(exit_code: u8, message: Str) -> u8 {
  io.report(exit_code, "bedding: {system.unquoted_line(message)}")
}

fn main() -> u8 {
  // No answer is given from part of a file.
  claim before io.write_stdout(_) { read_poles returned _ }
  claim never uses Stdout except [io.write_stdout, cli.read, cli.report]

  // The answer is the one for those poles, with the options that were asked for.
  claim before io.write_stdout(output) {
    any cli.read<Options> returned options {
      any read_poles(file, _) returned contents {
        identical(file, options.file)
          and output == format_answer(summarize(contents, options), options).output
      }
    }
  }

  // No row is written until standard error has accepted the explanations of what it withholds.
  claim before io.write_stdout(_) {
    any format_answer returned answer {
      answer.explanations.is_empty()
        or any Stderr.write(written) returned :done {
          written.ends_with("{answer.explanations.join("\n")}\n")
        }
    }
  }

  // A file that's read and has a measurement gets one answer, unless a row's explanation is lost.
  claim io.write_stdout.calls.size <= 1
  claim after read_poles returned contents {
    contents.poles.count == 0 or io.write_stdout called or Stderr.write returned :failed(_)
  }

  // A bad line's number is told.
  claim after read_poles failed BadLine(line) {
    any complain(_, message) returned _ { message == "line {line.number}: {line.mistake.message}" }
  }

  options = cli.read<Options>("bedding") catch e { return cli.report(e) }
  contents = read_poles(options.file, options.wants_margins()) catch e {
    return match e {
      BadLine(line) => complain(1, "line {line.number}: {line.mistake.message}")
      io.Error(reason) => complain(2, "{reason}")
    }
  }

  if contents.poles.count == 0 { return complain(1, "there are no measurements") }

  answer = format_answer(summarize(contents, options), options)
  if not answer.explanations.is_empty() {
    explain(options, answer.explanations) catch e {
      return complain(3, "there's no row, since its explanation was lost: {e}")
    }
  }

  io.write_stdout(answer.output) catch e { return complain(3, "the output is incomplete: {e}") }

  0
}
