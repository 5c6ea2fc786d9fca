// These tests run the real main on a simulated network, disk and clock.
import server/scenarios { read_file, write_bytes }

with scenarios

fn with_server(scenario: fn()) {
  scenarios.run(main, settings: ["--listen", "127.0.0.1:8090"], scenario)
}

// Sends bytes on the named connection, which stays open, and returns the reply.
fn send(connection: Str, bytes: [u8]) -> Text {
  write_bytes(connection, bytes, 10s).bytes().utf8_lossy()
}

test "a file is published once all of it has arrived" {
  with_server(() => {
    expect send("ann", "UPLOAD dune 5\n") == "SEND 0+5\n"
    expect send("ann", "hel") == ""
    expect read_file("data/published/dune") is none
    expect send("ann", "lo") == "PUBLISHED dune\n"
    expect read_file("data/published/dune") == "hello"
  })
}

test "the first upload to finish keeps the name" {
  with_server(() => {
    for client in ["ann", "bo"] { expect send(client, "UPLOAD dune 2\n") == "SEND 0+2\n" }
    expect send("bo", "bo") == "PUBLISHED dune\n"
    expect send("ann", "an").starts_with("REJECTED name-taken ")
    expect send("cy", "UPLOAD dune 2\n").starts_with("REJECTED name-taken ")
    expect read_file("data/published/dune") == "bo"
  })
}

test "a line that isn't an offer closes the connection" {
  with_server(() => {
    line = each("HELLO", "UPLOAD ../dune 5", "a".repeat(5_000))
    reply = write_bytes("stranger", "{line}\n", 1s)
    expect reply.bytes().starts_with("ERROR bad-request ")
    expect reply.is_closed()
  })
}
