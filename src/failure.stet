// What ends a run early. The exit codes are listed at the top of main.stet.
pub data Failure { exit_code: u8, message: Text }
