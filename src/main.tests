// These tests run the real main on a fake terminal. Time is simulated, so waiting takes no time.
import sockets { FakeSignals }
import system { FakeEnv, FakeLog, FakeStdin, FakeStdout }
import unix { FakeTerminal }

with Env = FakeEnv.new(),
  Log = FakeLog.new(),
  Signals = FakeSignals.new(),
  Stdin = FakeStdin { input: [], stays_open: true },
  Stdout, Console = FakeStdout.new(),
  Terminal = FakeTerminal.new()

test "Esc and y quit, and the terminal is put back" {
  // If a key were lost, the program would rightly keep running.
  run_as_written()
  Stdin.after(1s, "\x1b")
  Stdin.after(2s, "y")
  expect main() == 0 and Terminal.mode is :normal
  expect Stdout.out.contains("Restore the Worn Inscription")
}

test "Alt-y isn't taken for Esc and y" {
  run_as_written()
  Stdin.after(1s, "\x1by")
  Stdin.after(2s, "\x03")
  expect main() == 130
}

test "Ctrl-C isn't a success" {
  run_as_written()
  Stdin.after(1s, "\x03")
  expect main() == 130
}

test "the terminal is put back after SIGTERM" {
  run_as_written()  // If the signal were lost, the program would rightly keep running.
  Signals.after(1s, :term)
  _ = main()
  expect Terminal.mode is :normal and Signals.exit_signal == :term
}

test "with no terminal, the program says so and exits with 1" {
  Terminal.attached = false
  expect main() == 1 and Log.lines.any(line => line.contains("can't use the terminal"))
}

// From the stone's page, this hands the sheet in.
const hand_in = "\t\t\t\ry"

type WayOut = escape | ctrl_c | sigterm

// What's printed after a sitting that is started with these options.
fn printed_after(options: Str, keys: Str, way_out: WayOut = :escape) -> Text {
  run_as_written()
  Env.arguments = options.words().map(word => Text(word))
  Stdin.after(1s, "\r{keys}")
  match way_out {
    :escape => {
      Stdin.after(2s, "\x1b")
      Stdin.after(3s, "y")
    }
    :ctrl_c => Stdin.after(2s, "\x03")
    :sigterm => Signals.after(2s, :term)
  }

  _ = main()
  (_, some(printed)) = Stdout.out.cut_bytes("\x1b[?1049l") else panic("the screen wasn't put back")
  printed.utf8_lossy()
}

fn index_in(printed: Str) -> List<Str> {
  (_, some(index)) = printed.cut_text("\n\nIndex\n") else panic("there's no index")
  index.lines()
}

test "the review is printed once the screen is gone, however the program ends" {
  printed = printed_after("--stone 7 --wear heavy", hand_in, each(WayOut.all))
  expect printed.contains("Stone 7, heavy wear: ") and printed.contains("[---]")
}

const readme: [u8] = embed "../README.md"

test "the README's example prints what the README shows" {
  printed = printed_after("--stone 21 --wear light", "lies\ralice\raged\r78\r\ry")
  indented = printed.trim().lines().map(line => Text("    {line}".trim_end())).join("\n")
  expect readme.contains("prints this:\n\n{indented}\n\nThe age")
}

test "the index follows the review, however the program ends" {
  expect printed_after("--stone 21", hand_in, each(WayOut.all))
    .ends_with(".\n\nIndex\nCarter, unknown, died 1842 (stone 21, light)\n")
}

test "the index is in order of surname" {
  index = index_in(printed_after("--stone 21", "{hand_in}n".repeat(3) + hand_in))
  expect index.size == 4
  for at, (surname, number) in [("Bell", 24), ("Carter", 21), ("Cook", 23), ("Jones", 22)] {
    expect index[at].starts_with("{surname}, ") and index[at].ends_with("(stone {number}, light)")
  }
}

test "unknown surnames are in order of forename" {
  index = index_in(printed_after("--stone 72", "{hand_in}n".repeat(4) + hand_in))
  expect index.size == 5 and index[4] == "unknown, unknown, died 1669 (stone 73, light)"
  for at, (forename, number) in [("James", 75), ("Joan", 74), ("Mary", 76), ("William", 72)] {
    expect index[at].starts_with("unknown, {forename}, ")
    expect index[at].ends_with("(stone {number}, light)")
  }
}

test "after Ctrl-C, the index leaves out the stone that wasn't handed in" {
  index = index_in(printed_after("--stone 93", "{hand_in}n".repeat(5), :ctrl_c))
  expect index.size == 5
  for at, (name, number) in [
    ("Fuller", 93),
    ("Fuller", 96),
    ("Webb", 97),
    ("unknown, Ellen", 94),
    ("unknown, Joan", 95),
  ] {
    expect index[at].starts_with("{name}, ") and index[at].ends_with("(stone {number}, light)")
  }
}

test "nothing is printed if no sheet was handed in" {
  expect printed_after("--stone 21", "", each(WayOut.all)) == ""
}

test "a wrong option is refused" {
  Env.arguments = each(["--wear", "none"], ["--stone", "-1"], ["--stone", "4294967296"])
  expect main() == 2
}
