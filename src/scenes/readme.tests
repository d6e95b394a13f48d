// README.md's examples, which are one session.
import server/scenarios
import ../main { receive, send, with_limits }
import ../talk

with scenarios

const readme: [u8] = embed "../../README.md"

test "the examples get just the lines that they show" {
  with_limits(talk.options, () => {
    var shown = Map<Text, Text>(), heard = Map<Text, Text>()
    for line in readme.utf8_lossy().lines() {
      (prompt, rest) = line.trim().cut(' ')
      if prompt is not "supplier>" | "supplier<" | "buyer>" | "buyer<" { continue }
      (who, text) = (prompt[..prompt.size - 1], rest else panic("a prompt has text after it"))
      if prompt.ends_with("<") {
        shown.get_or_insert(who, "").add("{text}\n")
      } else {
        heard.get_or_insert(who, "").add("{send(who, text)}\n")
      }
    }

    for who, edit lines in heard { lines.add(receive(who)) }
    expect shown.size == 2
    for who, lines in shown { expect heard.get(who)?.trim_end() == lines.trim_end() }
  })
}
