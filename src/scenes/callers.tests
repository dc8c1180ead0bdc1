// Who is answered, and how much.
import codec
import sha256
import tasks
import server/scenarios { run_command, start, wait }
import ../envelope
import ../main {
  call, call_at, digest_of, forget, four_pieces, here, key_of, report, send, with_rollout,
  with_server,
}
import ../samples { one_line }

with scenarios

// ## Signatures and stamps

test "a datagram without its caller's signature gets no reply, and does nothing" {
  with_server(() => {
    signed = envelope.seal_request(key_of("operator"), "operator", Clock.now(), "publish 7 small")
    forged = envelope.seal_request(key_of("a"), "operator", Clock.now(), "publish 7 small")
    expect send("stranger", forged).is_empty()
    expect send("stranger", signed.replace("publish 7", "publish 8")).is_empty()
    expect send("stranger", signed[1..]).is_empty()
    expect send("stranger", [0xff, ' ', 0, ' ']).is_empty()
    expect call("operator", "publish 1 small").starts_with("published 1 ")
  })
}

test "a reply is good only for its own request, and isn't a request itself" {
  with_server(() => {
    key = key_of("operator")
    now = Clock.now()
    reply = send("operator", envelope.seal_request(key, "operator", now, "publish 1 small"))
    other = envelope.seal_request(key, "operator", now, "publish 2 small")
    expect not reply.is_empty() and envelope.open_reply(key, other, reply) is none
    expect send("stranger", reply).is_empty()
  })
}

test "a datagram of 8,192 bytes is answered, and a larger one isn't" {
  with_rollout(one_line(), four_pieces(), () => {
    for (size, answer) in [(8_192, "stock 1 65536 0\nreceipts"), (8_193, "")] {
      now = Clock.now()
      header = envelope.seal_request(key_of("calle"), "calle", now, "")
      expect call_at(now, "calle", "report 0 0 0 0".pad_end(size - header.size)) == answer
    }
  })
}

test "a request that's stamped long ago or far ahead is refused" {
  with_server(() => {
    for offset in [-31s, 31s] {
      expect call_at(Clock.now() + offset, "operator", "publish 1 small") == "error bad_clock"
    }
  })
}

test "a new secret shuts out the old keys, and changes nothing in a reply but its tag" {
  new_secret = each("one secret of some length", "quite another secret, which is longer")
  with_server(() => {
    start(["JUNCTIONS_SECRET={new_secret}"])
    expect call("operator", "status") == ""
    for (caller, body, answer) in [
      ("operator", "status", "error no_release"),
      ("operator", "publish 1 small", "published 1 5 {digest_of("green")}"),
      (
        "operator",
        "status",
        `{"version":1,"collecting":3,"complete":0,"switched":0,"outstanding":3}`,
      ),
      ("retired-unit", "fetch 1 0", "error forbidden"),
      ("depot", "report 0 0 0 0\n{here("r1", "8")}", "stock 1 5 0\nreceipts accepted"),
      ("depot", "fetch 1 0", "chunk 1 0\ngreen"),
      ("depot", "switch r1 1 {digest_of("green")}", "switch r1 1"),
    ] {
      key = sha256.hmac_bytes(new_secret, caller)
      stamp = Clock.now()
      request = envelope.seal_request(key, caller, stamp, body)
      tag = sha256.hmac_bytes(key, "{request.first_bytes(64)} {stamp.ms()} {answer}")
      expect send(caller, request) == "{codec.hex(tag)} {stamp.ms()} {answer}"
    }
  })
}

test "the commands `key` and `ask` reach the server" {
  with_server(() => {
    key = run_command("key operator").stdout.trim()
    ask = "JUNCTIONS_KEY={key} ask --server 127.0.0.1:8090"
    expect run_command("{ask} operator 'publish 1 small'").stdout
      == "published 1 5 {digest_of("green")}\n"
    expect run_command("{ask} operator dance").exit_code == 1
    expect run_command("{ask} a dance").stderr.contains("no reply")
    expect run_command("JUNCTIONS_SECRET=short key operator").exit_code == 2
  })
}

// ## Quotas

test "previews spend the quota for publications" {
  with_server(() => {
    for _ in 0..8 { expect call("operator", "preview small") == "preview 1 1 3" }

    expect call("operator", "preview small") == "error too_fast"
    expect call("operator", "publish 1 small") == "error too_fast"
  })
}

test "forgetting spends the quota for publications" {
  with_server(() => {
    for _ in 0..8 { forget("r1") }

    expect call("operator", "forget r1") == "error too_fast"
    expect call("operator", "publish 1 small") == "error too_fast"
  })
}

test "a unit that floods the server is slowed down, and the others aren't" {
  with_rollout(() => {
    flood = List.filled_by(150, i => {
      envelope.seal_request(key_of("a"), "a", Clock.now() + 1ms * i, "report 0 0 0 0")
    })

    replies = tasks.map_index(flood.size, i => send("a-{i}", flood[i]).utf8_lossy())
    expect replies.any(reply => reply.ends_with("error too_fast"))
    expect report("b").starts_with("stock ")

    wait(1s)
    expect report("a").starts_with("stock ")
  })
}
