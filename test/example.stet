// Runs README.md's example meeting in bash, and expects the replies that are shown beside it.
import exec
import settings
import ./harness { start_server, stop_server }

const readme: [u8] = embed "../README.md"

fn main() {
  text = readme.utf8_lossy()
  commands =
    text.lines().filter(line => line.starts_with("    exec ") or line.starts_with("    ask"))
  shown = commands.filter_map(line => line.cut_text("# ").1)
  if not shown.any(reply => reply.contains("VOTED")) { panic("README.md lacks its example") }

  server = start_server()
  port = settings.port("PORT") else panic("PORT isn't set")
  script = commands.join("\n").replace("/7000", "/{port}")
  printed = exec.run(exec.any_shell("bash", script), timeout: 60s).unchecked_output.utf8_lossy()
  if printed.lines() != shown {
    Log.line("the example printed {printed}")
    panic("README.md shows other replies")
  }

  stop_server(server)
}
