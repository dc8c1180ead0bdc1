// Anyone can copy a datagram, and send it again.
import tasks
import server/scenarios { move_clock, set_disk_fault, wait, write_file }
import ../copies
import ../envelope
import ../main {
  ask_to_switch, call, digest_of, fleet, forget, four_pieces, hear, here, key_of, report, send,
  send_copies, status_of, timing_file, with_rollout, with_server,
}
import ../samples { lettered, one_line }
import ../status { BusStatus }

with scenarios

// ## The operator's orders

fn from_operator(body: Str, fast_by: Duration = 0s) -> Text {
  envelope.seal_request(key_of("operator"), "operator", Clock.now() + fast_by, body)
}

test "a copy of a refused `publish` doesn't publish a file that's half written" {
  with_rollout(one_line(), four_pieces(), () => {
    datagram = from_operator("publish 2 g")
    expect send("operator", datagram).ends_with(" error no_such_file")
    contents = lettered("wxyz")
    write_file("inbox/g", contents[..20_000])
    _ = send("stranger", datagram)
    expect fleet().version == 1

    write_file("inbox/g", contents)
    expect call("operator", "publish 2 g") == "published 2 65536 {digest_of(contents)}"
  })
}

test "a copy of a `forget` doesn't wipe what the bus has gained since" {
  with_rollout(one_line(), four_pieces(), () => {
    datagram = from_operator("forget A")
    expect send("operator", datagram).ends_with(" forgotten A")
    wait(1s)
    expect hear("portal", here("A", "f")) == "accepted"
    expect ask_to_switch("portal", "A", four_pieces()) == "switch A 1"
    expect hear("portal", here("A", "f", running: 1)) == "accepted"
    _ = send("stranger", datagram)
    expect status_of("A").stage is :switched

    forget("A")
    expect status_of("A") is BusStatus { stage: :collecting, outstanding: 4, .. }
  })
}

// What's in the way when a datagram first arrives.
type Obstacle = nothing | missing_file | fast_clock | spent_quota | full_disk

// Returns the datagram and its reply. By then, the obstacle has gone or soon will.
fn send_first(body: Str, obstacle: Obstacle) -> (Text, List<u8>) {
  if obstacle is not :missing_file { write_file("inbox/g", lettered("wx")) }
  if obstacle is :spent_quota {
    for _ in 0..10 { _ = call("operator", "preview small") }
  }

  if obstacle is :full_disk { set_disk_fault(:full, optional: true) }
  datagram = from_operator(body, fast_by: if obstacle is :fast_clock { 1h } else { 0s })
  reply = send("operator", datagram)
  set_disk_fault(:ok)
  write_file("inbox/g", lettered("wxyz"))
  (datagram, reply)
}

// Only one other request is remembered, which stands for a server that's very busy.
test "a copy of an operator's datagram changes nothing, however and whenever it was first answered"
    with copies.Seen = copies.Tags.new(1) {
  body = each("publish 2 g", "forget A", "preview g", "status")
  obstacle = each(Obstacle.all)
  with_rollout(one_line(), four_pieces(), () => {
    (datagram, first_reply) = send_first(body, obstacle)

    // The last of these sets the server's clock back, so that the first stamp is good again.
    for pause in [2s, 40s, 1h - 1m, -1h] {
      if pause > 0s { wait(pause) } else { move_clock(pause) }
      _ = report("calle", [here("A", "c", version: fleet().version)], slots: 0)
      before = fleet()
      reply = send("stranger", datagram)
      expect fleet() == before
      if body.starts_with("publish") or body.starts_with("forget") {
        expect reply.is_empty() or reply == first_reply
      }
    }
  })
}

// ## Floods of copies

test "copies of a switch or a report can't use up the unit's quota" {
  digest = digest_of(timing_file())
  body = each("report 0 0 0 0", "switch r1 1 {digest}", "switch r2 1 {digest}")
  with_rollout(() => {
    _ = report("depot", [here("r1", "ff")])
    set_disk_fault(:slow(50ms))  // The copies arrive before the first has been saved.
    replies = send_copies(300, "depot", body)
    expect replies.any(reply => reply.ends_with("error too_fast"))

    // Nearly all of its burst of 100 is left.
    own = tasks.map_index(90, i => {
      request = "switch stranger-{i} 1 {digest}"
      send("depot-{i}", envelope.seal_request(key_of("depot"), "depot", Clock.now(), request))
    })

    expect own.all(reply => reply.ends_with("error unknown_bus"))
    expect report("depot").starts_with("stock ")
  })
}

test "copies of a publication can't hold up the next one" {
  with_server(() => {
    replies = send_copies(30, "operator", "publish 1 small")
    expect replies.count(reply => reply.contains(" published 1 ")) == 1
    expect replies.count(reply => reply.is_empty()) == 29
    expect call("operator", "publish 2 timings").starts_with("published 2 ")
  })
}

test "copies of a preview can't hold up a publication" {
  with_server(() => {
    replies = send_copies(30, "operator", "preview small")
    expect replies.any(reply => reply.ends_with("error too_fast"))
    expect call("operator", "publish 2 timings").starts_with("published 2 ")
  })
}

test "copies of a status or a fetch aren't answered without limit" {
  (caller, body) =
    each(("operator", "status"), ("operator", "status r1"), ("a", "fetch 1 0"), ("a", "same 1 1"))
  with_rollout(() => {
    _ = report("a")
    answer = call(caller, body)

    // These are the original, and a burst of 100 copies.
    expect send_copies(300, caller, body).count(reply => reply.ends_with(answer)) == 101
    expect call(caller, body) == answer
  })
}

test "both copies of a switch that the network duplicated get the answer" {
  with_rollout(() => {
    _ = report("depot", [here("r1", "ff")])
    replies = send_copies(2, "depot", "switch r1 1 {digest_of(timing_file())}")
    expect replies.all(reply => reply.ends_with(" switch r1 1"))
  })
}
