// No address or key reaches the disk or the log.
import file_details
import io
import server/scenarios { checkpoint, count_writes_containing, main_host, set_disk_fault, wait }
import ../main
import ./helpers {
  ask, attempt, erase, exempt, exempted, now, pseudonym_key, request_key, send, with_no_server,
  with_server,
}

with scenarios

test "no address is ever written to the disk or the log" {
  with_server(() => {
    since = checkpoint()
    expect ask() == "DEFER 300"
    wait(5m)
    expect ask() == "ACCEPT retried"
    expect count_writes_containing("records") > 0
    for text in ["192.0.2", "far.test", "example.ch"] {
      expect count_writes_containing(text) == 0 and since.places_reached(text).is_empty()
    }
  })
}

test "no address or key is written when a request is refused or fails" {
  with_server(() => {
    since = checkpoint()
    expect ask() == "DEFER 300"
    expect send(attempt(at: now() + 1h)) == "ERROR stale"
    expect ask(from: "bo@far.test\textra") == "ERROR malformed"
    expect send(attempt()[2..]) == "no reply"
    set_disk_fault(:error)
    expect ask(from: "cy@far.test") == "ACCEPT unsaved"
    expect erase("ann@example.ch") == "ERROR unsaved"
    expect since.was_logged("can't save a verdict") and since.was_logged("can't finish an erasure")
    for text in ["192.0.2", "far.test", "example.ch", request_key, pseudonym_key[..]] {
      expect count_writes_containing(text) == 0 and since.places_reached(text).is_empty()
    }
  })
}

test "an exemption's addresses, names, domains and networks are never written" {
  with_server(() => {
    (t, since) = (now(), checkpoint())
    expect exempt("* @bank.test ann@example.ch 600", t) == exempted(t + 600s)
    expect exempt("192.0.2.1 bo@far.test postmaster@ 600", t) == exempted(t + 600s)
    set_disk_fault(each(:error, :full))
    expect exempt("192.0.2.1 @bank.test postmaster@ 600", t) == "ERROR unsaved"
    expect since.was_logged("can't save an exemption")
    for text in ["192.0.2", "bank.test", "far.test", "example.ch", "postmaster"] {
      expect count_writes_containing(text) == 0 and since.places_reached(text).is_empty()
    }
  })
}

// The store makes its own files private, which test/load.py checks. This is for any other file.
test "a file that the server's process creates is private" {
  with_no_server(() => {
    mode = main_host().run_function(() => {
      expect main.main() fails  // It has no flags, so it stops soon after it has begun.
      io.save("other.txt", "")
      file_details.metadata("other.txt", follow: false)?.mode
    })

    expect mode == 0o600
  })
}
