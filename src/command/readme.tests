// The examples in README.md.
import server/scenarios { run_command }
import ../main { maple_house, with_records }

const page: Str = embed "../../README.md"
const rose_cottage: Str = embed "../../examples/rose-cottage.txt"

fn is_shown(text: Str) -> Bool {
  block = text.lines().map(line => if line.is_empty() { "\n" } else { "    {line}\n" }).join("")
  page.contains("\n\n{block}\n")
}

test "the first example runs as shown" with scenarios {
  with_records(rose_cottage, () => {
    result = run_command("in out")
    expect result.exit_code == 0 and is_shown(rose_cottage) and is_shown(result.stdout)
  })
}

test "the other notices are as shown" with scenarios {
  (text, job, exit_code) = each(
    (rose_cottage + "stuck Main", "2", 1),
    ("{maple_house}", "2", 0),
    ("{maple_house}", "2:bath", 0),
  )
  with_records(text, () => {
    result = run_command("in out --only {job}")
    expect result.exit_code == exit_code and is_shown(result.stdout)
  })
}
