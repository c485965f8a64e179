// These tests run the real main on a simulated network, disk and clock.
import server/scenarios { power_loss, run_command, start, udp_connect_to, wait, write_bytes }

with scenarios

const places = ["--listen", "127.0.0.1:8090", "--data", "data"]

fn with_server(scenario: fn()) { scenarios.run(main, settings: places, scenario) }

// Sends a request, and returns the fields of the reply after its tag, with spaces between them.
fn send(body: Str) -> Text {
  udp_connect_to("mx", 8090)
  reply = write_bytes("mx", "tag\t{body}\n", 1s).bytes().utf8_lossy()
  fields = reply.strip_prefix("tag\t") else panic("no reply")
  fields.trim_end().replace("\t", " ")
}

fn ask(client: Str = "192.0.2.1", from: Str = "bo@far.test", to: Str = "ann@example.ch") -> Text {
  send("CHECK\t{client}\t{from}\t{to}")
}

test "an unfamiliar sender is deferred, and is accepted after a proper retry" {
  with_server(() => {
    expect ask() == "DEFER 300"
    wait(5m)
    expect ask() == "ACCEPT retried"
    expect ask() == "ACCEPT known"
    expect ask(client: "198.51.100.1") == "DEFER 300"
    expect ask(from: "cy@far.test") == "DEFER 300"
    expect ask(to: "urs@example.ch") == "DEFER 300"
  })
}

test "retrying early doesn't restart the wait, and nor does a power failure" {
  with_server(() => {
    expect ask() == "DEFER 300"
    wait(4m)
    expect ask() == "DEFER 60"
    power_loss()
    start([])
    wait(1m)
    expect ask() == "ACCEPT retried"
  })
}

test "a request that can't be read gets an error" {
  with_server(() => {
    expect send("HELLO") == "ERROR malformed"
    expect ask(client: "192.0.2") == "ERROR malformed"
    expect ask(to: "") == "ERROR malformed"
    expect ask(from: "bo@far.test\turs@example.ch") == "ERROR malformed"
  })
}

test "a policy that nobody could meet is refused" {
  scenarios.run(main, autostart: false, () => {
    flags = each("--delay 0s", "--delay 2d", "--retention 1d")
    expect run_command("{places.join(" ")} {flags}").exit_code == 2
  })
}
