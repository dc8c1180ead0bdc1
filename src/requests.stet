// Carries out each request. One that changes anything is answered only once that's on disk.
import codec
import error
import io
import server/rules
import ./envelope { Envelope }
import ./network { Network, operator }
import ./protocol
import ./refusal { Refusal }
import ./release { max_file_size, Release, Version }
import ./state { database }

// This limits both how wrong a caller's clock can be, and how long a copied request is good for.
const max_clock_error = 30s

pub data Context { network: Network, inbox: Path }

pub fn answer(context: Context, envelope: Envelope) -> Text {
  carry_out(context, envelope) catch e {
    match e {
      Refusal(refusal) => "error {refusal.name}"
      error.Error(failure) => {
        Log.line("a request failed: {failure}")
        "error {Refusal.unavailable.name}"
      }
    }
  }
}

fn carry_out(context: Context, envelope: Envelope) -> Text {
  now = Clock.now()
  if not (now - max_clock_error <= envelope.stamp <= now + max_clock_error) {
    fail Refusal.bad_clock
  }

  if envelope.caller != operator { fail Refusal.forbidden }

  match protocol.parse(envelope.body) else fail Refusal.malformed {
    :publish(version, file) => publish(context.inbox, version, file)
  }
}

fn publish(inbox: Path, version: Version, file: Str) -> Text {
  path = inbox.inside(file) else fail Refusal.no_such_file
  contents = io.read(path, max_file_size) catch e {
    if e.reason is :missing { fail Refusal.no_such_file }
    if e.reason is :too_large { fail Refusal.bad_file_size }
    fail e.error()
  }

  published = Release(version, contents)
  database.change(rules.no_caller(), (state, _) => state.publish(published, contents))
  "published {version} {published.size} {codec.hex(published.digest)}"
}
