// Requests that are wrongly signed, too long, stale or unreadable.
import server/scenarios
import ./helpers {
  ask, attempt, erase, exempt, exempted, exemption, exemption_count, now, pseudonym_key,
  record_count, request, send, sign, with_server,
}

with scenarios

test "a datagram that isn't properly signed gets no reply, and leaves no record" {
  with_server(() => {
    t = now().seconds()
    body = "{t}\tCHECK\t192.0.2.1\tbo@far.test\tann@example.ch"
    forgeries: List<List<u8>> = [
      body.bytes,
      concat(["\t", body]),
      sign(body, key: "another key, which is long enough"),
      sign(body, key: pseudonym_key),
      sign(body)[2..],
      concat([sign(body)[..32], "\t", body]),
      concat([sign(body).trim_end(), ".evil.test"]),
      sign(body).replace("{t}", "{t + 1}"),
      sign(body).replace("192.0.2.1", "192.0.2.2"),
    ]
    for forgery in forgeries { expect send(forgery) == "no reply" }
    expect record_count() == 0
    expect send(sign(body)) == "DEFER 300"
    expect record_count() == 1
  })
}

test "an erasure that isn't properly signed gets no reply, and removes nothing" {
  with_server(() => {
    expect ask() == "DEFER 300"
    genuine = request("ERASE\turs@example.ch")
    wrongly_signed = request("ERASE\tann@example.ch", key: pseudonym_key)
    expect send(each(genuine.replace("urs@", "ann@"), wrongly_signed)) == "no reply"
    expect record_count() == 1
  })
}

test "the signature covers what's around an address" {
  with_server(() => {
    expect send(attempt().replace("ann@example.ch", each("<ann@example.ch>", "ann@example.ch ")))
      == "no reply"
  })
}

test "only one final newline may be unsigned, and the signature may be in capitals" {
  with_server(() => {
    t = now()
    signed = attempt(to: "eva@example.ch").trim_end()
    for ending in ["\r\n", "\n\n"] { expect send(concat([signed, ending])) == "no reply" }

    // `send` checks that the reply repeats the signature just as it was sent.
    expect send(concat([signed[..64].upper_ascii(), signed[64..]])) == "DEFER 300"
    expect ask(to: "eva@example.ch\r", at: t + 10s) == "DEFER 290"
  })
}

test "an exemption that's stale or wrongly signed does nothing" {
  with_server(() => {
    t = now()
    expect send(exemption("* * * 600", t + each(-61s, 62s))) == "ERROR stale"
    expect send(request("EXEMPT\t*\t*\t*\t600", t, key: pseudonym_key)) == "no reply"
    expect send(exemption("* * * 600", t).replace("\t600", "\t900")) == "no reply"
    expect ask() == "DEFER 300"
    expect exempt("* * * 600", t) == exempted(t + 600s)
    expect ask() == "ACCEPT exempt"
  })
}

fn attempt_of_size(size: Int) -> List<u8> {
  attempt(from: "x".repeat(size - attempt(from: "").size))
}

test "a datagram of over 8,192 bytes gets no reply, even if it begins with a request" {
  with_server(() => {
    expect send(each(attempt_of_size(8_193), concat([attempt_of_size(8_192), "x"]))) == "no reply"
    expect send(attempt_of_size(8_192)) == "DEFER 300"
  })
}

test "a mail server whose clock is wrong is told so" {
  with_server(() => {
    expect send(attempt(at: now() + each(-62s, 62s))) == "ERROR stale"
    expect send(attempt(at: now() + each(-58s, 58s))) == "DEFER 300"
  })
}

test "a request's time may be as far off as --tolerance says" {
  (tolerance, direction) = (each(5s, 2m), each(-1, 1))
  with_server("--tolerance {tolerance}", () => {
    (too_far, near) = ((tolerance + 2s) * direction, (tolerance - 2s) * direction)
    expect send(attempt(at: now() + too_far)) == "ERROR stale"
    expect send(attempt(at: now() + near)) == "DEFER 300"
    expect send(request("ERASE\tann@example.ch", now() + too_far)) == "ERROR stale"
    expect send(request("ERASE\tann@example.ch", now() + near)) == "ERASED"
  })
}

test "a request that can't be read gets an error" {
  with_server(() => {
    expect send(request("HELLO")) == "ERROR malformed"
    beyond_any_date = now().seconds() + 200_000_000h.seconds()
    expect send(sign("{beyond_any_date}\tCHECK\t192.0.2.1\tbo@far.test\tann@example.ch"))
      == "ERROR malformed"
    expect ask(client: "192.0.2") == "ERROR malformed"
    expect erase("") == "ERROR malformed"
    expect ask(to: "") == "ERROR malformed"
    expect ask(from: "bo@far.test\turs@example.ch") == "ERROR malformed"
  })
}

test "an exemption that can't be read gets an error" {
  with_server(() => {
    for fields in [
      "* *@bank.test * 60",
      "* bank.test * 60",
      "* noreply@ * 60",
      "* @bank..test * 60",
      "* * @ 60",
      "* * <> 60",
      "192.0.2.0/24 * * 60",
      "<*> * * 60",
      " * * 60",
      "* * * -1",
      "* * * +1",
      "* * * 1.5",
      "* * * 1000000000",
      "* * * 0000000001",
      "* * * ",
      "* * *",
      "* * * 60 60",
    ] {
      expect exempt(fields, now()) == "ERROR malformed"
    }

    expect exemption_count() == 0
  })
}
