import json
import platdeed { Amount }
import system { FakeStdout }

const readme: Str = embed "../README.md"
const source: Str = embed "own_recorder.stet"

test "README.md shows this program, and what it prints" with Console = FakeStdout.new() {
  code = source.cut_text("\n\n").1 else panic("a comment comes first")
  expect readme.contains("```stet\n{code}```")

  expect main() == 0
  expect readme.contains("```text\n{Console.out.utf8_lossy()}```")
}

test "a provider can read an amount from text" {
  expect json.decode<Amount>("659.94") == 659.94
  expect json.decode<Amount>(each("0", "-1", "ten")) fails json.Error { .. }
}
