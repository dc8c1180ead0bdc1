// Publishing a file, previewing one, and fetching it.
import tasks
import server/scenarios { power_loss, set_disk_fault, start, wait, write_file }
import ../main {
  call, digest_of, fetch, fleet, left, preview_file, publish_file, report, send_copies, timing_file,
  with_rollout, with_server,
}
import ../release { piece_size }
import ../samples { lettered }

with scenarios

// ## Publishing

test "a version's contents never change, and versions only go up" {
  with_server(() => {
    published = "published 2 116188 {digest_of(timing_file())}"
    expect call("operator", "publish 2 timings") == published
    expect call("operator", "publish 2 timings") == published

    power_loss()
    start([])
    expect call("operator", "publish 2 small") == "error version_used"
    expect call("operator", "publish 1 small") == "error version_used"
    expect call("operator", "publish 3 small") == "published 3 5 {digest_of("green")}"
  })
}

test "only a file in the inbox that has something in it can be published" {
  with_server(() => {
    write_file("inbox/empty", "")
    expect call("operator", "publish 1 empty") == "error bad_file_size"
    expect call("operator", "publish 1 absent") == "error no_such_file"
    expect call("operator", "publish 1 ../outside") == "error no_such_file"
    expect call("operator", "publish 0 small") == "error malformed"
  })
}

test "a folder can't be published" {
  with_rollout(() => {
    write_file("inbox/monday/timings", "amber")
    expect call("operator", "publish 2 monday") == "error no_such_file"
    expect call("operator", "status").starts_with(`{"version":1,`)
  })
}

test "a name is published if it's a file's, and any other gets `no_such_file`" {
  parts = ["monday", "small", "absent", "..", "x".repeat(300)]
  with_server(() => {
    write_file("inbox/monday/small", "green")
    for name in parts.map(part => "{part}") + parts.flat_map(a => parts.map(b => "{a}/{b}")) {
      wait(1s)  // for the operator's quota
      reply = call("operator", "publish 1 {name}")
      if name == "small" or name == "monday/small" {
        expect reply.starts_with("published 1 5 ")
      } else {
        expect reply == "error no_such_file"
      }
    }
  })
}

test "only the operator can publish" {
  with_server(() => {
    expect call("a", "publish 1 small") == "error malformed"
    expect call("retired-unit", "publish 1 small") == "error forbidden"
  })
}

test "a version that can't be saved isn't published" {
  with_server(() => {
    set_disk_fault(:full)
    expect call("operator", "publish 2 timings") == "error unavailable"
    set_disk_fault(:ok)
    expect call("operator", "publish 1 small").starts_with("published 1 ")
  })
}

// ## Previews

test "before the first publication, every piece has changed and every bus lacks it" {
  with_server(() => {
    _ = report("a", [left("r1", "ff", version: 0)])
    expect call("operator", "preview timings") == "preview 8 8 24"
    expect call("operator", "status") == "error no_release"
  })
}

test "a preview counts the pieces of its own file, and needs no room on the disk" {
  with_server(() => {
    publish_file(1, lettered("abcd"))
    _ = report("a", [left("r1", "f")])
    write_file("inbox/shorter", lettered("ab"))
    write_file("inbox/longer", lettered("xbcdef"))
    before = fleet()

    set_disk_fault(:full, optional: true)  // Nothing should run into it.
    expect call("operator", "preview shorter") == "preview 2 0 4"
    expect call("operator", "preview longer") == "preview 6 3 15"
    expect fleet() == before
  })
}

test "a preview refuses a file as `publish` does, and only the operator can ask for one" {
  with_server(() => {
    write_file("inbox/monday/timings", "amber")
    for name in ["absent", "../outside", "monday"] {
      expect call("operator", "preview {name}") == "error no_such_file"
    }

    expect preview_file([]) == "error bad_file_size"
    expect call("a", "preview small") == "error malformed"
  })
}

test "a preview that races a publication and a receipt sees each whole or not at all" {
  with_rollout(() => {
    _ = report("a", [left("r1", "ff")])
    (cost, _, _) = simulate(only: [], () => {
      tasks.all(
        () => send_copies(1, "operator", "preview timings")[0],  // from a socket of its own
        () => call("operator", "publish 2 small"),
        () => report("b", [left("r2", "f")]),
      )
    })

    expect ["0 16", "0 12", "8 16", "8 12"].any(rest => cost.ends_with(" preview 8 {rest}"))
    expect call("operator", "preview timings") == "preview 8 8 12"
  })
}

// ## Fetching

test "a unit fetches what was published, even if the inbox's file has changed since" {
  with_rollout(() => {
    _ = report("a")
    write_file("inbox/timings", "edited")
    start([])
    contents = timing_file()
    for offset in [0, piece_size - 1_024, piece_size, 7 * piece_size + 1_024] {
      expect fetch("a", 1, offset)
        == concat(["chunk 1 {offset}\n", contents[offset..].first_items(1_024)])
    }
  })
}

test "a unit can fetch only chunks of the current version, once it has reported" {
  with_rollout(() => {
    expect fetch("a", 1, 0) == "error report_first"
    _ = report("a")
    expect fetch("a", 1, 1) == "error malformed"
    expect fetch("a", 1, 7 * piece_size + 2_048) == "error malformed"

    _ = call("operator", "publish 2 small")
    expect fetch("a", 1, 0) == "error wrong_version"
    expect fetch("a", 2, 0) == "chunk 2 0\ngreen"
  })
}
