// Opening the screen, and each way of leaving it.
with main

test "Ctrl-Q quits, and the terminal is put back" {
  // If the key were lost, the program would rightly keep running.
  run_as_written()
  Stdin.after(1s, "\x11")
  expect main() == 0 and Terminal.mode is :normal
  expect Stdout.out.contains("Acme, Inc.")
}

test "the second file's halts reach the comparison, and q quits from there" {
  run_as_written()
  Stdin.after(1s, "\rc")
  Stdin.after(2s, "q")
  expect main() == 0 and Stdout.out.contains("Matches, halt 1 of 1")
}

test "Ctrl-C isn't a success" {
  run_as_written()
  Stdin.after(1s, "\x03")
  expect main() == 130
}

test "the terminal is put back after SIGTERM" {
  run_as_written()  // If the signal were lost, the program would rightly keep running.
  Signals.after(1s, :term)
  _ = main()
  expect Terminal.mode is :normal and Signals.exit_signal == :term
}

test "it says so if there's no terminal" {
  Terminal.attached = false
  expect main() == 1 and Log.lines.any(line => line.contains("can't use the terminal"))
}

test "q or Ctrl-Q quits from the session page" {
  run_as_written()
  Stdin.after(1s, "\t")
  Stdin.after(2s, each("q", "\x11"))
  expect main() == 0 and Stdout.out.contains("There are no discrepancies.")
}
