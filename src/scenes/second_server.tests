// Servers that start while another is running.
import tasks
import server/scenarios { send_sigterm, wait }
import ./helpers/client { nearly_finished, send, upload }
import ./helpers/disk { discarded, overwrite_counts, published, read_counts, tally_files }
import ./helpers/photos { marked_file }
import ./helpers/server { start_another, with_server }

with scenarios

test "a second server disturbs nothing, whatever has become of the first one's counts" {
  with_server(() => {
    _ = nearly_finished("ann")
    if each(true, false) {
      overwrite_counts()
    } else {
      for name in tally_files { scenarios.remove_file("data/tallies/{name}") }
    }

    counts = read_counts()
    expect start_another().wait_for_exit(10s) == 3
    expect read_counts() == counts

    expect send("ann", "g") == "PUBLISHED dune"
    expect published("dune") == marked_file()
  })
}

test "of several servers that start together on damaged counts, one discards them and serves" {
  with_server(() => {
    send_sigterm()
    overwrite_counts()

    servers = simulate(only: [], () => {
      started = tasks.map_index(3, _ => start_another())
      wait(5s)
      started
    })

    expect servers.count(server => server.exit_code() == 3) == 2
    expect servers.count(server => server.stdout().starts_with("listening")) == 1
    expect servers.count(server => server.stderr().contains(discarded)) == 1
  })
}

test "a server whose port is in use says so and exits, and the first goes on" {
  with_server(() => {
    second = scenarios.start_command("--listen 127.0.0.1:8090 --data other")
    expect second.wait_for_exit(10s) == 1
    expect second.stderr().contains("already in use") and second.stdout() == ""
    expect upload("dune", marked_file()).reply == "PUBLISHED dune"
  })
}
