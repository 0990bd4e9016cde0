// Reads the measurements from a file or from standard input, and refuses a file that changes
// meanwhile. field_file.stet makes sense of the lines.
import cli
import io
import ./counting
import ./field_file { BadLine, FieldFile }
import ./layout

pub fn read_file_or_stdin(operand: cli.FileOrDash?, keeps_measurements: Bool) -> FieldFile {
  // What's returned is one whole reading, and a bad line is the one that the reading met.
  claim parse_stream.calls.size <= 1
  claim if succeeds {
    any parse_stream returned contents { identical(contents, result) }
  }

  claim if succeeds { result.keeps_measurements == keeps_measurements }
  claim if fails BadLine(told) {
    any parse_stream failed BadLine(found) { found == told }
  }

  // A named file is looked at before it's read, and compared with that look afterward.
  spec is_named = operand?.path() is not none
  claim before parse_stream { not is_named or io.File.stat returned _ }
  claim if succeeds and is_named {
    after parse_stream returned _ { refuse_if_changed returned _ }
  }

  claim before refuse_if_changed(file, at_start) {
    every io.File.stat(seen) returned look { identical(seen, file) and look == at_start }
  }

  path = operand?.path() else return parse_stream(io.stdin(), keeps_measurements)

  // It's the open file that's compared, so its name may be removed or given to another.
  file = io.open(path)
  at_start = file.stat()
  contents = parse_stream(file.reader(), keeps_measurements) catch e {
    // A change can cause a bad line or an early end, so it's reported in their place.
    refuse_if_changed(file, at_start)
    fail e
  }

  refuse_if_changed(file, at_start)
  contents
}

// The library's `File.fail_if_changed` isn't used, because it doesn't look for a change when the
// reading fails, so a line that the change had garbled would be blamed instead. It also refuses a
// pipe. Here a pipe just isn't checked, since every write to one changes its time.
fn refuse_if_changed(file: io.File, at_start: io.Stat) {
  claim if succeeds and at_start.kind is :file {
    any io.File.stat returned now {
      now.size == at_start.size and now.modified == at_start.modified
    }
  }

  if at_start.kind is not :file { return }

  now = file.stat()
  if now.size != at_start.size or now.modified != at_start.modified { fail file.error(:changed) }
}

fn parse_stream(take input: io.Reader, keeps_measurements: Bool) -> FieldFile {
  // A failure partway through the file is never taken for its end.
  claim if succeeds {
    io.Reader.each_line returned _ and FieldFile.add_lines never failed
  }

  claim if succeeds { result.keeps_measurements == keeps_measurements }
  claim if fails BadLine(told) {
    any FieldFile.add_lines failed found { found == told }
  }

  var measurements = FieldFile.new(keeps_measurements)
  spec var lines = List<List<u8>>()
  input.each_line(line => {
    // Every line so far has been added.
    invariant measurements.lines == lines

    spec lines += line.parts('\r')
    measurements.add_lines(line)
  })

  // No claim can name the lines that `each_line` passes on, so these two steps state the rules.
  // None of them is bad.
  prove every line in lines { not layout.is_bad(line) }

  // Each measurement among them counts once.
  prove measurements.poles.is_sum_of(counting.poles_on(lines))
  measurements
}
