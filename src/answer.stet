// Turns a summary into what's printed, which is a report or a row.
import system
import ./options { Options }
import ./report { report, withheld_entries }
import ./row { row }
import ./summary { Summary }

// A row has no room to say why a result is withheld, so its explanations go to standard error.
pub data Answer { output: List<u8>, explanations: List<Text> = [] }

// The row is made from the same summary as the report.
pub fn format_answer(summary: Summary, options: Options) -> Answer {
  claim if options.row {
    result.output == row(system.raw_name_bytes(options.file_name() else ""), summary)
      and result.explanations == withheld_entries(summary)
  } else {
    result.output == report(summary).bytes and result.explanations.is_empty()
  }

  if not options.row { return Answer { output: report(summary).into_bytes() } }

  name = system.raw_name_bytes(options.file_name() else "")
  Answer { output: row(name, summary), explanations: withheld_entries(summary) }
}
