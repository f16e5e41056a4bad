// README.md's two examples show just what the program gives for the sample.
import screen { screen_after }
import ../load { session_of }
import ../main { report_of }
import ./cases { sample_halts, sample_tape }

with main

const readme: Str = embed "../../README.md"

fn is_shown(output: Str) -> Bool {
  readme.contains(
    output.lines().map(line => if line == "" { "\n" } else { "    {line}\n" }).join("")
  )
}

test "the example of reviewing an instrument is true" {
  expect is_shown(screen_after("acme\rh", session_of(sample_tape, sample_halts)))
}

test "the example of reconciling a session is true" {
  (code, rows, remarks) = report_of("--tolerance 2", sample_tape, sample_halts)
  expect code == 3 and is_shown(rows + remarks)
}
