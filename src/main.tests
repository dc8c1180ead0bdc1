// These tests run the real main on a simulated network, disk and clock.
import codec
import sha256
import server/scenarios {
  checkpoint, power_loss, send_sigterm, set_disk_fault, start, udp_connect_to, write_bytes,
  write_file,
}
import ./release { piece_size }

with scenarios

const arguments = "serve --listen 127.0.0.1:8090 --inbox inbox --data data"

// The file has eight pieces, and the last one is short.
fn timing_file() -> List<u8> { List.filled_by(7 * piece_size + 1_500, i => u8(i % 251)) }

fn digest_of(contents: [u8]) -> Text { codec.hex(sha256.sha256(contents)) }

fn with_server(scenario: fn()) {
  scenarios.run(
    main,
    settings: arguments.words().list(),
    files: [("inbox/timings", timing_file()), ("inbox/small", "green"), ("outside", "x")],
    scenario,
  )
}

// Returns the reply, which is empty if there wasn't one.
fn call(caller: Str, body: Str) -> Text {
  udp_connect_to(caller, 8090)
  write_bytes(caller, body, 2s).bytes().utf8_lossy()
}

// ## Publishing

test "a version's contents never change, and versions only go up" {
  with_server(() => {
    published = "published 2 116188 {digest_of(timing_file())}"
    expect call("operator", "publish 2 timings") == published
    expect call("operator", "publish 2 timings") == published

    power_loss()
    start([])
    expect call("operator", "publish 2 small") == "error version_used"
    expect call("operator", "publish 1 small") == "error version_used"
    expect call("operator", "publish 3 small") == "published 3 5 {digest_of("green")}"
  })
}

test "only a file in the inbox that has something in it can be published" {
  with_server(() => {
    write_file("inbox/empty", "")
    expect call("operator", "publish 1 empty") == "error bad_file_size"
    expect call("operator", "publish 1 absent") == "error no_such_file"
    expect call("operator", "publish 1 ../outside") == "error no_such_file"
    expect call("operator", "publish 0 small") == "error malformed"
  })
}

test "a version that can't be saved isn't published" {
  with_server(() => {
    set_disk_fault(:full)
    expect call("operator", "publish 2 timings") == "error unavailable"
    set_disk_fault(:ok)
    expect call("operator", "publish 1 small").starts_with("published 1 ")
  })
}

test "SIGTERM stops the server cleanly" {
  with_server(() => {
    since = checkpoint()
    send_sigterm()
    expect since.exit_codes() == [0]
  })
}
