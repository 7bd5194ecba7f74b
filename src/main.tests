// These tests run the real main on a simulated machine, for its help and its output. The tests of
// the rules that it prints and refuses are in end_to_end/.
import server/scenarios { CommandResult, run_command, start_command }

pub fn with_tool(scene: fn()) { scenarios.run(main, autostart: false, scene) }

// Only --margin is known to leave the search without a rule, so this stands in for main.
fn main_without_a_rule() -> u8 {
  finish(
    Request { shape: :triangle, degree: 5, attempts: 1, seed: 1, margin: default_margin },
    none,
    is_margin_chosen: false,
  )
}

test "a search that finds no rule prints no report, and ends the tool with 1" with scenarios {
  scenarios.run(main_without_a_rule, autostart: false, () => {
    message = "cubature: no starting rule could be solved to the tolerance\n"
    expect run_command("") == CommandResult { exit_code: 1, stderr: message }
  })
}

test "output that can't be written ends the tool with 3" with scenarios {
  with_tool(() => {
    process = start_command("triangle 1 --attempts 1")
    process.close_output()
    expect process.wait_for_exit(1m) == 3
  })
}

test "the help says that - is standard input, and no more" with scenarios {
  with_tool(() => {
    ran = run_command(each("--help", "-h"))
    expect ran.exit_code == 0 and ran.stderr == "" and ran.stdout.starts_with("usage: cubature")
    expect ran.stdout.contains("start from this rule (- for standard input)\n")
    expect not ran.stdout.contains("output")
  })
}

test "help that can't be written ends the tool with 3" with scenarios {
  with_tool(() => {
    process = start_command("--help")
    process.close_output()
    expect process.wait_for_exit(1m) == 3
  })
}
