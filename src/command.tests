// Runs the real main on a simulated machine. A test that calls `run_tool` has to say
// `with scenarios`.
import server/scenarios { CommandResult, run_command }
import ./main

// The machine has two files, w.walks and b.bag, which `arguments` can name.
pub fn run_tool(arguments: Str, walks: Str, bag: Str = "") -> CommandResult {
  var ran = CommandResult {}
  files: List<(Str, [u8])> = [("w.walks", walks.bytes), ("b.bag", bag.bytes)]
  scenarios.run(main.main, autostart: false, files: files, () => { ran = run_command(arguments) })
  ran
}

pub fn success(lines: Str) -> CommandResult { CommandResult { exit_code: 0, stdout: "{lines}\n" } }

pub fn refusal(exit_code: u8, message: Str) -> CommandResult {
  CommandResult { exit_code, stderr: "pigeonhole: {message}\n" }
}

// How the passes begin.
pub const how_to = """
  HOW TO DO A PASS
  ================

  Hold the stack face up. Look up the top letter, and lay it FACE DOWN on the
  pile in its slot. When the stack is dealt, pick up the piles in order, still
  face down, each on top of the one before. Then turn the whole stack over.
  """
