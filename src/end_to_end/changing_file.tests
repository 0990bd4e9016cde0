// A file that another program changes while it's read.
import file_details
import io
import sim
import system
import tasks
import server/scenarios { CommandResult, main_host, run_command, write_file }
import ../main { with_tool }
import ./helpers { refusal }

// Two writes within one tick of the disk's clock get the same time, so this lets a tick pass.
fn write_old_file(name: Str, contents: Str) {
  write_file(name, contents)
  expect tasks.sleep(1s) is :woke
}

test "a file that's overwritten partway through gets no answer" with scenarios {
  // By its sixth file operation, the run has read some of this file and has more to read. So
  // without the check, it would mix the two versions into a fold that neither has. The fifth to the
  // eighth would all do, and the next test tries every one.
  mid_reading = 6
  with_tool(() => {
    write_old_file("long", "120 35\n".repeat(30_000))
    (outcome, _) = sim.pause_at_file_operation(
      mid_reading,
      1m,
      () => run_command("long"),
      _ => main_host().edit_disk(disk => disk.write_file("long", "300 40\n".repeat(30_000))),
    )

    expect outcome == refusal(2, "\"long\": it has changed since it was read")
  })
}

// What another program may do to a file during a run.
type Interference =
  | overwrite
  | garble
  | append
  | append_keeping_time
  | cut_short
  | empty
  | touch
  | remove
  | rename_over

const readings = 3000  // These take several reads.

fn Interference.apply(self, path: Path) {
  modified = io.open(path).stat().modified
  match self {
    :overwrite => io.open_to_write(path).write_at(0, "300 40\n".repeat(readings))
    :garble => io.open_to_write(path).write_at(0, "north?\n".repeat(readings))
    :append | :append_keeping_time => io.open_to_write(path).add("300 40\n")
    :cut_short => io.open_to_write(path).resize(12)
    :empty => io.open_to_write(path).resize(0)
    :touch => file_details.set_times(path, system.FileTime.from_seconds(1), modified)
    :remove => io.remove(path)
    :rename_over => io.save(path, "300 40\n")
  }

  if self is :append_keeping_time { file_details.set_times(path, modified, modified) }
}

test "a file that changes at any point in its reading is refused, unless it only loses its name"
    with scenarios {
  interference = each(Interference.all)
  command = each("long", "--row long")
  contents = "120 35\n".repeat(readings)
  with_tool(() => {
    write_file("long", contents)
    undisturbed = run_command(command)

    // Each run is paused one file operation later than the last, until there are none left.
    var outcomes = List<CommandResult>()
    loop {
      write_old_file("long", contents)
      (outcome, some(_)) = sim.pause_at_file_operation(
        outcomes.size + 1,
        1m,
        () => run_command(command),
        _ => main_host().run_function(() => interference.apply("long")),
      ) else break

      outcomes.push(outcome)
    }

    write_file("long", contents)
    main_host().run_function(() => interference.apply("long"))
    afterward = run_command(command)

    // The first operation opens the file, and the second looks at it.
    expect outcomes.size >= 6
    for at, outcome in outcomes {
      expect outcome == match interference {
        _ if at == 0 => afterward
        :remove | :rename_over => undisturbed
        _ if at == 1 => afterward
        else => refusal(2, "\"long\": it has changed since it was read")
      }
    }
  })
}
