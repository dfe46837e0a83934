// Gives the built program, $PROGRAM, every isomer of the largest formula as a condensed formula.
import exec
import io
import ./listing { read_listing }
import ./model { with_subscripts, with_typeset_dashes }
import ./textbook { condensed_text }

fn main() -> u8 {
  program = Env.get("PROGRAM") else panic("PROGRAM isn't set")
  printed = exec.output("{program} draw C16H34O", timeout: 10m)
  var set = List<Text>()
  for isomer in read_listing(printed).isomers {
    text = condensed_text(isomer.graph(), u64(set.size))
    set.push(
      if set.size % 2 == 0 {
        text
      } else {
        with_typeset_dashes(with_subscripts(text), set.size / 2)
      }
    )
  }

  start = exec.Start { input_permit: exec.any_input() }
  checked = exec.run("{program} check C16H34O", start, timeout: 10m, input: set.join("\n").bytes)
  expected = List.filled_by(set.size, i => "Line {i + 1}: {set[i]} is isomer {i + 1}.")
    + ["", "Complete: 251,275 of 251,275 isomers of C16H34O, with 0 repeats and 0 mistakes."]
  report = checked.unchecked_output.utf8_lossy()
  lines = report.lines()
  for at, wanted in expected {
    if lines.get(at) != wanted { return io.report(1, "expected: {wanted}") }
  }

  0
}
