// The tests of each option are beside the module that carries it out, and use these helpers.
import server/scenarios { CommandResult, run_command, start_command }
import ./fixtures { identity, identity_listing, lecture }

// Runs the real main on a simulated machine, which has the files `lemmas` and `lecture`.
pub fn with_tool(scene: fn()) {
  scenarios.run(main, autostart: false, files: [("lemmas", identity), ("lecture", lecture)], scene)
}

pub fn refusal(exit_code: u8, message: Str) -> CommandResult {
  CommandResult { exit_code, stderr: "unassume: {message}\n" }
}

test "a proof is read from a file or from standard input" with scenarios {
  with_tool(() => {
    expect run_command("lemmas") == CommandResult { stdout: identity_listing }
    expect run_command("", input: identity) == CommandResult { stdout: identity_listing }
  })
}

test "a reader that goes away ends the tool with 141" with scenarios {
  with_tool(() => {
    process = start_command("lemmas")
    process.close_output()
    expect process.wait_for_exit(1m) == 141
  })
}
