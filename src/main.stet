// The motion floor state server. It listens on 127.0.0.1 at PORT, and keeps its data in DATA.
import settings
import system
import tasks
import server/listener
import server/saved_state
import server/saved_state_disk
import ./send_ahead { Turn, TurnState }
import ./state { database }
import ./talk

fn main() {
  system.private_file_modes()
  port = settings.port("PORT") else fail settings.invalid("PORT", "isn't set")
  folder = settings.path("DATA") else fail settings.invalid("DATA", "isn't set")
  with saved_state.Store = saved_state_disk.open_in(database, folder), Turn = TurnState.new() {
    database.upkeep().run(() => {
      has_listened = listener.serve(
        "127.0.0.1",
        port,
        talk.options,
        number => Log.line("listening on 127.0.0.1:{number}"),
        connection => talk.handle_connection(edit connection),
        talk.send_goodbye,
      )
      if not has_listened { tasks.quit(1) }
    })
  }
}
