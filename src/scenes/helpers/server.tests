// Starts the server for a scene, changes its policy and interrupts it.
import server/scenarios {
  becomes_true, checkpoint, kill, power_loss, send_sigterm, set_disk_fault, start, wait, write_file,
}
import /src/main
import /src/send/main as sender

pub fn with_server(scenario: fn()) {
  scenarios.run(
    main.main,
    settings: ["--listen", "127.0.0.1:8090", "--policy", "policy.json"],
    files: [("policy.json", policy_with(`"max_file_bytes": 100000`))],
    other_programs: _ => sender.main(),
    scenario,
  )
}

// A policy with these settings, which also takes the tests' small photos unless `min_side` is
// given.
pub fn policy_with(settings: Str = "", min_side: Int = 10) -> Text {
  others = if settings == "" { "" } else { ", {settings}" }
  "\{\"min_side\": {min_side}{others}}"
}

pub fn write_policy(policy: Str) { write_file("policy.json", policy) }

// Restarts the server with such a policy. Unlike the first one, it has room for a master.
pub fn start_with(settings: Str = "", min_side: Int = 10) {
  write_policy(policy_with(settings, min_side))
  start([])
}

pub fn start_another() -> scenarios.HostProcess {
  scenarios.start_command("--listen 127.0.0.1:8090")
}

pub fn send_sighup() { scenarios.reload_config([]) }

// Sends SIGHUP, and returns the server's one line about it.
pub fn signal_reload() -> Text {
  since = checkpoint()
  send_sighup()
  expect becomes_true(60s, () => since.was_logged("reloaded"))
  [line] = since.log_lines().filter(line => line.contains("reloaded")) else panic("not one line")
  line
}

pub fn reload_exactly(policy: Str) {
  write_policy(policy)
  expect signal_reload() == "policy reloaded"
}

pub fn reload_with(settings: Str = "", min_side: Int = 10) {
  reload_exactly(policy_with(settings, min_side))
}

pub const only_cmyk = `"color_spaces": ["CMYK"]`
pub const room_for_two = `"max_kept_bytes": 700000`

// A way for uploads to be cut off.
pub table Interruption | stops_server: Bool {
  hang_up              | false
  silence              | false
  shutdown             | true
  crash                | true
  power_failure        | true
}

// Cuts off the uploads on these connections. Any way but a hang-up cuts off the others too.
pub fn Interruption.apply(self, connections: [Str]) {
  match self {
    :hang_up => for connection in connections { scenarios.close(connection) }
    :silence => wait(61s)
    :shutdown => {
      since = checkpoint()
      send_sigterm()
      expect since.exit_codes() == [0]
    }
    :crash => kill()
    :power_failure => power_loss()
  }
}

// Afterwards there's a server, which has seen the uploads end, and its disk works.
pub fn Interruption.recover(self) {
  set_disk_fault(:ok)
  if @stops_server { start([]) }
  wait(1s)
}
