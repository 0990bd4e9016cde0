// bedding [FILE] [--tolerance GAP] [--margins] [--within ANGLE] [--row]
import cli
import io
import system
import unix { Stderr }
import ./answer { format_answer }
import ./field_file { BadLine }
import ./input { read_file_or_stdin }
import ./options { Options }
import ./summary { summarize }

fn main() -> u8 {
  // No answer is given from part of a file.
  claim before io.write_stdout(_) { read_file_or_stdin returned _ }
  claim never uses Stdout except [io.write_stdout, cli.read, cli.report]

  // The answer is the one for what was read, with the options that were asked for.
  claim before io.write_stdout(output) {
    any cli.read<Options> returned options {
      any read_file_or_stdin(file, _) returned contents {
        identical(file, options.file)
          and output == format_answer(summarize(contents, options), options).output
      }
    }
  }

  // No row is written until standard error has accepted the explanations of what it withholds.
  claim before io.write_stdout(_) {
    any format_answer returned answer {
      answer.explanations.is_empty()
        or any Stderr.write(written) returned :done {
          written.ends_with("{answer.explanations.join("\n")}\n")
        }
    }
  }

  // A file that's read and has a measurement gets one answer, unless a row's explanation is lost.
  claim io.write_stdout.calls.size <= 1
  claim after read_file_or_stdin returned contents {
    contents.poles.count == 0 or io.write_stdout called or Stderr.write returned :failed(_)
  }

  // A bad line's number is told.
  claim after read_file_or_stdin failed BadLine(line) {
    any complain(_, message) returned _ { message == "line {line.number}: {line.mistake.message}" }
  }

  options = cli.read<Options>("bedding") catch e { return cli.report(e) }
  contents = read_file_or_stdin(options.file, options.wants_margins()) catch e {
    return match e {
      BadLine(line) => complain(1, "line {line.number}: {line.mistake.message}")
      io.Error(reason) => complain(2, "{reason}")
    }
  }

  if contents.poles.count == 0 { return complain(1, "there are no measurements") }

  answer = format_answer(summarize(contents, options), options)
  if not answer.explanations.is_empty() {
    explain(options, answer.explanations) catch e {
      return complain(3, "there's no row, since its explanation was lost: {e}")
    }
  }

  io.write_stdout(answer.output) catch e { return complain(3, "the output is incomplete: {e}") }

  0
}

// The name tells apart the files in a loop. `io.print_error` would ignore a write that fails.
fn explain(options: Options, explanations: [Text]) {
  name = system.unquoted_line(options.file_name() else "standard input")
  written = Stderr.write("bedding: {name}\n{explanations.join("\n")}\n")
  if written is :failed(reason) { fail io.Error { path: "standard error", reason } }
}

fn complain(exit_code: u8, message: Str) -> u8 {
  io.report(exit_code, "bedding: {system.unquoted_line(message)}")
}
