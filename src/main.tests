// A scene runs the real main on a simulated network, disk and clock. This is the simplest, and the
// rest are in scenes/, which has a file for each subject.
import server/scenarios
import ./plates { Photo }
import ./scenes/helpers/client { offer }
import ./scenes/helpers/disk { published }
import ./scenes/helpers/server { with_server }

with scenarios

test "a good file is sent once, and published only when all of it has arrived" {
  with_server(() => {
    file = Photo {}.file()
    var client = offer("ann", "dune", file)
    while client.reply.starts_with("SEND ") {
      expect published("dune") is none
      client.answer()
    }

    expect client.reply == "PUBLISHED dune"
    expect client.bytes_sent() == file.size
    expect published("dune") == file
  })
}
