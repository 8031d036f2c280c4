// The first example in README.md has to run as it's shown.
import server/scenarios { CommandResult, run_command, write_file }
import ../main { with_tool }

const readme: Str = embed "../../README.md"

// The indented lines that come after some words, up to the next line that isn't indented.
fn block_after(words: Str) -> Text {
  (_, some(rest)) = readme.cut_text("{words}\n\n") else panic("README.md has those words")
  var block = ""
  for line in rest.lines() {
    if not line.is_empty() and not line.starts_with("    ") { break }
    block.add("{line.trim_prefix("    ")}\n")
  }

  block.trim_suffix("\n")
}

test "the README's first patch prints what it shows, and its scaling cures it" with scenarios {
  (ball, stdout) = (block_after("as ball.patch."), block_after("each part's meter:"))
  with_tool(() => {
    write_file("ball.patch", ball)
    expect run_command("run ball.patch") == CommandResult { exit_code: 1, stdout }

    write_file("ball.patch", "{ball}scale vy 1/2")
    expect run_command("run ball.patch").exit_code == 0
  })
}
