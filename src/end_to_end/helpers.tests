// What the tests in this folder share. Each of them runs the real main on a simulated machine,
// through `with_tool` in main.tests.
import random
import server/scenarios { CommandResult, run_command }
import ../layers { Degrees, Layer }
import ../plain_model { Direction }

pub const anticline: [u8] = embed "../../examples/anticline.txt"

pub const quarry = "strike,dip\r\n118,34\r\n123,37\r\n121,33\r\n# upper bench\r\n"
  + "302,36\r\n116,38\r\n125,35\r\n119,31\r\n122,36\r\n"

// Its limbs are about 20° apart, so the default tolerance withholds its axis.
pub const gentle_fold: List<Text> = [
  "277 19", "342 17", "276 17", "343 19", "273 19", "346 17",
  "279 18", "341 18", "275 20", "344 19", "278 17", "347 18",
]

pub fn refusal(exit_code: u8, message: Str) -> CommandResult {
  CommandResult { exit_code, stderr: "bedding: {message}\n" }
}

pub fn error_value_refusal(line_number: Int) -> CommandResult {
  refusal(1, "line {line_number}: the strike is a spreadsheet's error value")
}

pub fn written_out(layers: [Layer]) -> List<Text> {
  layers.map(layer => "{layer.strike} {layer.dip}")
}

// Ends every line, even the last.
pub fn terminated(lines: [Text]) -> Text { lines.map(line => "{line}\n").join("") }

// A vertical layer can be written with either of two strikes, whose poles are opposite.
pub fn flipped_if_vertical(layer: Layer) -> Layer {
  if layer.dip == 90 { Layer { ..layer, strike: (layer.strike + 180) % 360 } } else { layer }
}

// Clustered or scattered readings, of which some are vertical and some are repeats.
pub fn random_survey(edit rng: random.Rng, size: Int) -> List<Layer> {
  (strike, strike_spread, dip) = (rng.below(360), 1 + rng.below(360), rng.below(91))
  var layers = List<Layer>()
  for at in 0..size {
    fresh = Layer {
      strike: Degrees((strike + rng.below(strike_spread)) % 360),
      dip: if rng.below(5) == 0 { 90 } else { Degrees(dip + rng.below(91 - dip)) },
    }

    layers.push(if at > 0 and rng.below(5) == 0 { layers[rng.below(at)] } else { fresh })
  }

  layers
}

// The numbers that follow this label, on its line of the output.
pub fn numbers_after(label: Str, output: Str) -> List<F64> {
  (_, some(rest)) = output.cut_text(label) else panic("every report has each label")
  rest.cut('\n').0.replace("°", " ").words().filter_map(word => word.to_float())
}

// What the report prints for each result, starting after its label.
pub data Results { mean_plane: Text, fold_axis: Text }

pub fn Results.printed(self, direction: Direction) -> Str {
  match direction {
    :mean_plane => @mean_plane
    :fold_axis => @fold_axis
  }
}

pub fn results_of(options: Str, lines: [Text]) -> Results {
  outcome = run_command(options, input: lines.join("\n"))
  expect outcome.exit_code == 0 and outcome.stderr == ""

  (_, some(both)) = outcome.stdout.cut_text("Mean plane:   ") else panic("it has each label")
  (plane, some(axis)) = both.cut_text("Fold axis:    ") else panic("it has each label")
  Results { mean_plane: plane, fold_axis: axis }
}
