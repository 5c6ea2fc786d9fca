// Reading the policy, at the start and at SIGHUP.
import server/scenarios { checkpoint, run_command, send_sigterm, start, wait }
import /src/main
import /src/plates { Photo }
import ./helpers/client { cut, is_kept, offer, send, upload }
import ./helpers/photos { full_size, master }
import ./helpers/server {
  policy_with, reload_exactly, reload_with, signal_reload, start_with, with_server, write_policy,
}

with scenarios

test "the server doesn't start with a mistake in its policy" {
  policy =
    each(`{"min_sides": 10}`, `{"min_side": 20, "max_side": 10}`, `{"color_spaces": ["a\nb"]}`)
  scenarios.run(main.main, autostart: false, files: [("policy.json", policy)], () => {
    expect scenarios.run_command("--listen 127.0.0.1:8090 --policy policy.json").exit_code == 2
  })
}

test "an edited policy does nothing until SIGHUP, and then judges each new offer" {
  with_server(() => {
    reload_exactly(`{}`)
    expect upload("print", full_size("CMYK")).reply.starts_with("REJECTED color ")

    write_policy(`{"color_spaces": ["CMYK"]}`)
    wait(2m)
    expect upload("print", full_size("CMYK")).reply.starts_with("REJECTED color ")

    expect signal_reload() == "policy reloaded"
    expect upload("print", full_size("CMYK")).reply == "PUBLISHED print"
    expect upload("dune", full_size()).reply
      == "REJECTED color the color space is sRGB, but the site takes CMYK"
  })
}

test "settings that a reloaded file leaves out go back to their defaults" {
  with_server(() => {
    start_with(min_side: 5_000)
    file = full_size()
    expect upload("dune", file).reply.starts_with("REJECTED dimensions ")

    reload_exactly("\{\"max_file_bytes\": {file.size - 1}}")
    expect offer("ann", "dune", file).reply.starts_with("REJECTED too-large ")

    reload_exactly("\{\"max_file_bytes\": {file.size}}")
    expect upload("dune", file).reply == "PUBLISHED dune"
  })
}

test "a client that connected before a reload, and offers after it, gets the new policy" {
  with_server(() => {
    expect send("ann", "UPLOAD dune ") == ""
    reload_exactly(`{"max_file_bytes": 99}`)
    expect send("ann", "100\n").starts_with("REJECTED too-large ")
  })
}

// Checks that a reload fails for this reason, and leaves `min_side` at 5000.
fn expect_refusal(reason: Str) {
  line = signal_reload()
  expect line.starts_with("policy not reloaded: ") and line.contains(reason)
  expect upload("dune", full_size()).reply
    == "REJECTED dimensions the image is 1000x1000, but each side must be 5000 to 100000 pixels"
}

test "a bad policy file changes nothing, and a later signal tries again" {
  with_server(() => {
    start_with(min_side: 5_000)
    for (policy, reason) in [
      (`{"min_side": `, "must be JSON"),
      (`{"min_side": 1000, "min_sid": 5}`, "min_sid"),
      (`{"min_side": 10, "max_side": 5}`, "min_side is above max_side"),
      (`{"min_side": 10, "color_spaces": ["a\nb"]}`, "printable ASCII"),
      ("", "empty"),
    ] {
      write_policy(policy)
      expect_refusal(reason)
    }

    scenarios.remove_file("policy.json")
    expect_refusal("no such file")

    reload_exactly(`{}`)
    expect upload("dune", full_size()).reply == "PUBLISHED dune"
  })
}

test "STET_UNKNOWN_KEYS=warn lets a mistyped setting through" {
  with_server(() => {
    write_policy(`{"min_side": 5000}`)
    start(["STET_UNKNOWN_KEYS=warn"])
    expect upload("dune", full_size()).reply.starts_with("REJECTED dimensions ")

    reload_exactly(`{"min_sid": 5000}`)
    expect upload("dune", full_size()).reply == "PUBLISHED dune"
  })
}

test "a bad policy file's limits remove nothing" {
  with_server(() => {
    start_with()
    cut("dune", master())
    write_policy(`{"keep_seconds": 0, "max_kept_bytes": 0, "max_side": 5}`)
    expect signal_reload().starts_with("policy not reloaded: ")
    wait(1m)
    expect is_kept("dune")
  })
}

test "bit_depths that isn't a list is refused, with a reason that asks for one" {
  with_server(() => {
    start_with(`"bit_depths": [16]`)
    written = each(`"8/16"`, `"8bit"`, `"1632"`, `"CBA="`, `""`, `"16"`, "16")
    write_policy(policy_with("\"bit_depths\": {written}"))
    line = signal_reload()
    expect line.starts_with("policy not reloaded: ")
    expect line.contains("bit_depths") and line.contains("list")
    expect not line.contains("string") and not line.contains("base64")
    expect upload("dune", Photo {}.file()).reply
      == "REJECTED depth the image has 8 bits per channel, but the site takes 16"

    send_sigterm()
    expect run_command("--listen 127.0.0.1:8090 --policy policy.json").exit_code == 2

    start_with(`"bit_depths": [16]`)
    reload_with(`"bit_depths": [8, 16]`)
    expect upload("dune", Photo {}.file()).reply == "PUBLISHED dune"
  })
}

test "with no policy file, SIGHUP changes nothing" {
  scenarios.run(main.main, settings: ["--listen", "127.0.0.1:8090"], () => {
    since = checkpoint()
    for _ in 0..3 {
      expect signal_reload() == "policy not reloaded: the server was started without --policy"
    }

    expect upload("print", full_size("CMYK")).reply.starts_with("REJECTED color ")
    expect upload("dune", full_size()).reply == "PUBLISHED dune"
    send_sigterm()
    expect since.exit_codes() == [0]
  })
}
