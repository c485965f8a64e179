// The keys, flags and data that the server starts with. The tests of a running server are in
// scenes/.
import codec
import io
import server/scenarios { checkpoint, main_host, run_command, send_sigterm, start, wait }
import ./scenes/helpers {
  ask, erase, exempt, exempted, now, places, pseudonym_key, request, request_key, send,
  with_no_server, with_server,
}

with scenarios

// Returns the exit code of a server that's started with these variables and flags.
fn exit_code_with(variables: Str = "", flags: Str = "") -> Int {
  run_command("{variables} {places.join(" ")} {flags}").exit_code
}

test "a key that's missing or short is refused" {
  with_no_server(() => {
    expect exit_code_with(
      variables: "{each("REQUEST", "PSEUDONYM")}_KEY={each("", "k".repeat(31))}"
    ) == 2
  })
}

test "one secret for both keys is refused, before the data folder is made" {
  secret = "0123456789abcdef".repeat(4)

  // A scene begins with a folder named data.
  flags: List<Text> = ["--listen", "127.0.0.1:8090", "--data", "new"]
  with_no_server(() => {
    since = checkpoint()
    refused = run_command("REQUEST_KEY={secret} PSEUDONYM_KEY={secret} {flags.join(" ")}")
    expect refused.exit_code == 2 and refused.stdout.is_empty()
    expect since.was_logged("PSEUDONYM_KEY: can't be the same secret as REQUEST_KEY")
    expect since.places_reached(secret).is_empty() and not refused.stderr.contains(secret)
    expect not main_host().run_function(() => io.exists("new"))

    start(flags + ["REQUEST_KEY={secret}", "PSEUDONYM_KEY={secret[..63]}e"])
    mail = "CHECK\t192.0.2.1\tbo@far.test\tann@example.ch"
    expect send(request(mail, key: secret)) == "DEFER 300"
    expect main_host().run_function(() => io.exists("new"))
  })
}

test "one secret is refused however each key is written" {
  forms = [request_key, "hex:{codec.hex(request_key)}", "base64:{codec.base64(request_key)}"]
  variables = "REQUEST_KEY='{each(forms)}' PSEUDONYM_KEY='{each(forms)}'"
  with_no_server(() => { expect exit_code_with(variables: variables) == 2 })
}

test "the server won't start with a key that can't find its records" {
  with_server(() => {
    expect ask() == "DEFER 300"
    send_sigterm()
    since = checkpoint()
    expect exit_code_with(variables: "PSEUDONYM_KEY={"q".repeat(32)}") == 2
    expect since.was_logged("isn't the key")
    start([])
    wait(5m)
    expect ask() == "ACCEPT retried"
  })
}

test "the server won't start with a key that can't find its exemptions" {
  with_server(() => {
    t = now()
    expect exempt("* @bank.test ann@example.ch 600", t) == exempted(t + 600s)
    send_sigterm()
    since = checkpoint()
    expect exit_code_with(variables: "PSEUDONYM_KEY={"q".repeat(32)}") == 2
    expect since.was_logged("isn't the key")
  })
}

test "a new key is taken once no records are left, and then the first one is refused" {
  with_server(() => {
    expect ask(to: "eva@example.ch") == "DEFER 300"
    expect erase("eva@example.ch") == "ERASED"
    start(["PSEUDONYM_KEY={"q".repeat(32)}"])
    expect ask(to: "eva@example.ch") == "DEFER 300"
    send_sigterm()
    expect exit_code_with(variables: "PSEUDONYM_KEY={pseudonym_key}") == 2
  })
}

test "a second server on the same data never listens, and the first goes on" {
  with_server(() => {
    t = now()
    expect ask(to: "eva@example.ch") == "DEFER 300"
    second = run_command("--listen 127.0.0.1:8091 --data data")
    expect second.exit_code == 3 and second.stdout.is_empty()
    expect ask(to: "eva@example.ch", at: t + 60s) == "DEFER 240"
  })
}

test "a policy that nobody could meet is refused" {
  with_no_server(() => {
    flags = each("--tolerance 0s", "--delay 2m", "--delay 2d", "--retention 1d", "--trust-after 0")
    expect exit_code_with(flags: flags) == 2
  })
}

test "a mistake in the pools is refused" {
  mistake = each(
    `{"a": ["10.1.2.3/8"]}`,
    `{"a": ["10.0.0.0/8"], "b": ["10.0.0.0/8"]}`,
    `{"a": ["10.0.0.0/8"], "b": ["::ffff:10.0.0.0/104"]}`,
    `{"a": ["64:ff9b::203.0.113.0/120", "198.51.100.0/24"], "b": ["203.0.113.0/24"]}`,
    "[",
  )
  with_no_server(mistake, () => {
    since = checkpoint()
    expect exit_code_with() == 2 and since.was_logged("pools")
  })
}
