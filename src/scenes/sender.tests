// The client program, src/send.
import server/scenarios { checkpoint, run_command, send_sigterm, wait, write_bytes, write_file }
import /src/plates { Photo }
import ./helpers/client { send, sha256_hex }
import ./helpers/disk { published }
import ./helpers/server { with_server }

with scenarios

test "the client prints the verdict, and its exit code tells a rejection from an error" {
  with_server(() => {
    write_file("shoot/dune.plate", Photo {}.file())
    write_file("thin.plate", Photo { dimensions: plates.dimensions(120, 10) }.file())

    good = run_command("shoot/dune.plate --to 127.0.0.1:8090", program: "send")
    expect good.stdout == "PUBLISHED dune.plate\nsent 4,101 of 4,101 bytes\n"
      and good.exit_code == 0
    expect published("dune.plate") == Photo {}.file()

    bad = run_command("thin.plate --to 127.0.0.1:8090", program: "send")
    expect bad.stdout.starts_with("REJECTED shape ") and bad.exit_code == 3
    expect bad.stdout.ends_with("\nsent 186 of 4,101 bytes\n")

    expect run_command("thin.plate --to 127.0.0.1:8090 --name a/b", program: "send").exit_code == 2
    send_sigterm()
    expect run_command("thin.plate --to 127.0.0.1:8090", program: "send").exit_code == 1
  })
}

test "the client prints the rejection of an empty file, and doesn't try a rejected one again" {
  with_server(() => {
    (file, output) = each(
      (
        List<u8>(),
        "REJECTED not-a-plate the file doesn't begin with a plate's header\nsent 0 of 0 bytes\n",
      ),
      (
        Photo { credits: copy "creator=\ncopyright=2027\n".bytes }.file(),
        "REJECTED credits the credits don't give the creator\nsent 210 of 4,098 bytes\n",
      ),
    )

    write_file("dune.plate", file)
    client = run_command("dune.plate --to 127.0.0.1:8090 --retries 2", program: "send")
    expect client.stdout == output and client.stderr == "" and client.exit_code == 3
  })
}

// Runs the client against a server that asks for `size` bytes, says `last_words` after `delay`, and
// hangs up. Returns what the client printed, and its exit code.
fn hang_up_on_client(size: Size, delay: Duration?, last_words: Str) -> (Text, Int?) {
  file = List.filled(size, u8(7))
  write_file("dune.plate", file)
  scenarios.listen_at("server", 7070)
  client = scenarios.start_command("dune.plate --to 127.0.0.1:7070", program: "send")
  expect send("server", "") == "UPLOAD dune.plate {size} {sha256_hex(file)}"

  request = "SEND 0+{size}\n"
  if delay is some(time) {
    _ = write_bytes("server", request, 0s)
    wait(time)
    _ = write_bytes("server", last_words, 0s)
  } else {
    _ = write_bytes("server", request + last_words, 0s)
  }

  wait(100ms)  // Like the real server, it lets its line arrive before it resets the connection.
  scenarios.close("server")
  exit_code = client.wait_for_exit(10s)
  (client.stdout(), exit_code)
}

test "the client prints the server's last line, however much of its answer it has sent" {
  with_server(() => {
    (line, code) = each(("ERROR stopping goodbye\n", 1), ("REJECTED damaged goodbye\n", 3))
    (output, exit_code) = hang_up_on_client(each(32, 100_000, 2 << 20), each(none, 0s, 5s), line)
    expect output.starts_with(line) and exit_code == code
  })
}

test "the client prints no verdict if the server hangs up without one" {
  with_server(() => {
    last_words = each("", "PUBLISHED dune.pl", "SEND 0+1\n")
    expect hang_up_on_client(each(32, 2 << 20), each(none, 5s), last_words) == ("", 1)
  })
}

// Runs the client against a server that gives each try one of these replies, after asking for 10
// bytes. Each try has to come 5 s after the last.
fn run_tries(retries: Int, replies: [Str]) -> scenarios.HostProcess {
  write_file("dune.plate", List.filled(100, u8(7)))
  scenarios.listen_at("server", 7070)
  client =
    scenarios.start_command("dune.plate --to 127.0.0.1:7070 --retries {retries}", program: "send")
  var ended_at: Int? = none
  for reply in replies {
    expect send("server", "").starts_with("UPLOAD dune.plate 100 ")
    if ended_at is some(time) { expect 5_000 <= checkpoint().at - time <= 5_400 }
    expect send("server", "SEND 0+10\n").size == 10
    ended_at = checkpoint().at
    _ = write_bytes("server", reply, 0s)
    wait(100ms)
    scenarios.close("server")
  }

  expect client.wait_for_exit(1s) is not none
  client
}

test "the client tries again after a lost connection or an error, and totals what it sent" {
  with_server(() => {
    code = each("busy", "no-room", "storage", "timeout", "stopping", "stale")
    client = run_tries(each(2, 5), ["", "ERROR {code} sorry\n", "PUBLISHED dune.plate\n"])
    expect client.stdout() == "PUBLISHED dune.plate\nsent 30 of 100 bytes\n"
    expect client.exit_code() == 0 and client.stderr().lines().size == 2
  })
}

test "the client stops at a rejection, a bad request or its last try, whose code it exits with" {
  with_server(() => {
    (retries, last, code, failures) = each(
      (3, "REJECTED color no\n", 3, 1),
      (3, "ERROR bad-request no\n", 1, 2),
      (3, "HELLO\n", 1, 2),
      (1, "ERROR busy no\n", 1, 2),
      (1, "", 1, 2),
    )

    client = run_tries(retries, ["ERROR busy no\n", last])
    expect client.stdout() == if last == "" { "" } else { "{last}sent 20 of 100 bytes\n" }
    expect client.exit_code() == code and client.stderr().lines().size == failures
  })
}

test "the client tries again until the server is up" {
  with_server(() => {
    write_file("dune.plate", Photo {}.file())
    send_sigterm()
    client = scenarios.start_command("dune.plate --to 127.0.0.1:8090 --retries 3", program: "send")
    wait(7s)

    // `start` would stop the client too.
    _ = scenarios.start_command("--listen 127.0.0.1:8090 --policy policy.json")
    expect client.wait_for_exit(10s) == 0 and client.stderr().lines().size == 2
    expect published("dune.plate") == Photo {}.file()
  })
}
