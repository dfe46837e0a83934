// A command line, a formula or a file that can't be used.
import server/scenarios
import /src/main { refused, run_tool }

with scenarios

test "a set that can't be read gets no verdict" {
  expect run_tool("check C4H10 lost") == refused(["\"lost\": no such file or folder"])
}

test "a bad formula is refused, with the reason" {
  reason = "it would need a ring or a multiple bond. Did you mean C4H10?"
  expect run_tool("count C4H8") == refused(["can't use that formula: {reason}"])
}

test "a command without its operand exits with 2" {
  expect run_tool(each("count", "name")).exit_code == 2
}

test "--help prints the usage" { expect run_tool("--help").stdout.contains("usage") }

test "count takes no --names" {
  counted = run_tool("count --names C4H10")
  expect counted.exit_code == 2 and counted.stdout.is_empty() and counted.stderr.contains("names")
}
