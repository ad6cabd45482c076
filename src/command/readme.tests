// Runs the examples in README.md, so that it can't drift from what the command prints.
import server/scenarios { run_command }
import /src/main { with_tool }

const readme: Str = embed "../../README.md"
const indent = "    "

// An indented block that starts with a command, and goes on with its output.
data Example { arguments: Text, shown: List<Text> }

fn examples() -> List<Example> {
  readme.split_text("{indent}$ tmp/main ").list()[1..].map(rest => {
    lines = rest.lines()

    // The output ends at the blank line before the next prose.
    end = lines[1..].find_where(line => not line.is_empty() and not line.starts_with(indent))
      else lines.size
    Example { arguments: lines[0], shown: lines[1..end].map(line => "{line.trim_prefix(indent)}") }
  })
}

// Whether the lines are the same, but for any that a `…` stands for.
fn is_excerpt(shown: [Text], printed: [Str]) -> Bool {
  line = shown.first() else return printed.is_empty()
  if line.trim() == "…" {
    return any skipped in 1..printed.size + 1 { is_excerpt(shown[1..], printed[skipped..]) }
  }

  not printed.is_empty() and line == printed[0] and is_excerpt(shown[1..], printed[1..])
}

test "README.md shows a draft and a log" {
  expect examples().any(example => example.shown.any(line => line.starts_with("BOARD")))
  expect examples().any(example => example.arguments.contains("--log"))
}

test "each example in README.md prints what it shows" with scenarios {
  set_time_limit(120s)
  example = each(examples())
  with_tool(() => {
    result = run_command(example.arguments)
    expect result.exit_code == 0
    expect is_excerpt(example.shown, result.stdout.lines())
  })
}
