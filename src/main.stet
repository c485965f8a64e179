// A UDP policy server that defers mail from unfamiliar senders until they retry.
import cli
import keys
import net
import semaphore
import serving
import settings
import system
import tasks
import server/config
import server/rules
import server/saved_state
import ./forgetting
import ./memory
import ./networks { Networks, Pools }
import ./policy { Policy, RetryCount }
import ./pseudonyms { Pseudonymizer }
import ./rewrites { Ledger, Rewriter, Rewrites }
import ./service { Service }
import ./state { State, database }
import ./udp

// Requests are checked with REQUEST_KEY, and judged by the policy in the flags.
claim before Service.respond(service, _) { is_request_key(service.request_key) }

claim before Service.respond(service, _) {
  any cli.read<Options>(_) returned options { service.policy == options.policy() }
}

claim before State.remove_expired(_, _, policy, _) {
  any cli.read<Options>(_) returned options { policy == options.policy() }
}

// The pseudonymizer is given PSEUDONYM_KEY. The server doesn't open its data or listen until it
// knows that the mail servers' key isn't that secret.
claim before Pseudonymizer.new(key) { is_pseudonym_key(key) }
claim before saved_state.Database.open_in(_) { keys_were_told_apart() }
claim before net.listen_udp(_) { keys_were_told_apart() }

spec fn is_request_key(key: keys.Key) -> Bool {
  any Keys.get(name) returned some(given) { name == "REQUEST_KEY" and identical(given, key) }
}

spec fn is_pseudonym_key(key: keys.Key) -> Bool {
  any Keys.get_signing_key(name) returned some(given) {
    name == "PSEUDONYM_KEY" and identical(given, key)
  }
}

// A program can't read its keys, but two are different if one rejects what the other has signed.
spec fn keys_were_told_apart() -> Bool {
  any Keys.sign(signer, message) returned :ok(signature) {
    any keys.verify(verifier, checked, given) returned none {
      is_pseudonym_key(signer)
        and is_request_key(verifier)
        and checked == message
        and given == signature
    }
  }
}

// The server only listens if the data that it has opened leaves it room to work.
claim before memory.has_room_to_start() { saved_state.Database.open_in returned _ }
claim before net.listen_udp(_) { memory.has_room_to_start returned true }

// A verdict, an exemption or an erasure can only be reached through the signature check.
claim never uses State.attempt except [Service.check_attempt]
claim never uses State.exempt except [Service.exempt]
claim never uses State.remove_person except [forgetting.erase]
claim never uses forgetting.erase except [Service.erase]
claim never uses Service.check_attempt except [Service.respond]
claim never uses Service.exempt except [Service.respond]
claim never uses Service.erase except [Service.respond]

// Nothing else can say that the files have been rewritten.
claim never uses Rewrites except [rewrites.purge_files]

const min_key_size = 32

data Options is cli.Cli {
  listen: net.Address,           // where mail servers send their requests
  data: cli.File,                // the folder for the saved state
  pools: cli.File?,              // a JSON file with each server pool's name and ranges
  delay: Duration = 5m,          // how long an unfamiliar sender has to wait
  retry_window: Duration = 48h,  // how long after a first attempt a retry is recognized
  retention: Duration = 720h,    // how long a retry, or a known sender's latest mail, counts
  trust_after: RetryCount = 5,   // how many remembered retries make a network trusted
  tolerance: Duration = 1m,      // how far a request's time may be from this machine's clock
}
  where 0s < tolerance, "--tolerance has to be positive",
    tolerance + tolerance < delay, "--delay has to be more than twice --tolerance",
    delay < retry_window, "--retry-window has to be longer than --delay",
    retry_window <= retention, "--retry-window can't be longer than --retention"

fn Options.policy(self) -> Policy {
  // Every flag is used as it was given.
  claim result.tolerance == @tolerance and result.delay == @delay
  claim result.retry_window == @retry_window and result.retention == @retention
  claim result.trust_after == @trust_after

  Policy {
    tolerance: @tolerance,
    delay: @delay,
    retry_window: @retry_window,
    retention: @retention,
    trust_after: @trust_after,
  }
}

fn Options.networks(self) -> Networks {
  pools = if @pools is some(file) { settings.json_file<Pools>(file.path()) } else { Pools() }
  Networks(pools) catch e {
    fail settings.invalid("--pools", "{e.range} is in two pools")
  }
}

fn checked_key(name: Literal, given: keys.Key?) -> keys.Key {
  if given is some(key) and keys.has_min_size(key, min_key_size) { return key }
  fail settings.invalid(name, "has to be a random secret of at least {min_key_size} bytes")
}

fn adopt_key(pseudonyms: Pseudonymizer) {
  fingerprint = pseudonyms.fingerprint()
  if not database.change(rules.no_caller(), (state, _) => state.adopt_key(fingerprint)) {
    fail settings.invalid("PSEUDONYM_KEY", "isn't the key that the saved records were made with")
  }
}

fn serve_until_stopped(address: net.Address, service: Service) {
  _serving = serving.begin()
  socket = net.listen_udp(address.host, address.port)
  Console.line("listening on {address}")
  (was_told_to_stop, _, _) = tasks.race(
    () => udp.serve(socket, service),
    () => forgetting.sweep_regularly(service.policy),
    () => Signal.wait_for_term(),
  )
  if not was_told_to_stop { fail config.exit_error(1, "the socket failed") }
}

// The exit code is 2 for a bad setting, 3 if the data is in use, 4 if it's damaged, and 1 for any
// other failure.
fn main() {
  system.private_file_modes()
  options = cli.read<Options>("greylist")
  request_key = checked_key("REQUEST_KEY", Keys.get("REQUEST_KEY"))
  pseudonyms = Pseudonymizer(checked_key("PSEUDONYM_KEY", Keys.get_signing_key("PSEUDONYM_KEY")))
  if pseudonyms.shares_secret_with(request_key) {
    fail settings.invalid("PSEUDONYM_KEY", "can't be the same secret as REQUEST_KEY")
  }

  service = Service {
    policy: options.policy(),
    networks: options.networks(),
    request_key,
    pseudonyms,
  }

  with saved_state.Store = database.open_in(options.data.path(), forgetting.store_options) {
    if not memory.has_room_to_start() {
      fail settings.invalid("STET_MEMORY", "the memory limit is too low for the data, so raise it")
    }

    database.upkeep().run(() => {
      adopt_key(pseudonyms)
      with Rewrites = Ledger(), Rewriter = semaphore.Semaphore.new(1) {
        serve_until_stopped(options.listen, service)
      }
    })
  }
}
