// Reads the text of a request. README.md describes each one.
import ./release { Version }

pub type Request = publish(version: Version, file: Text)

pub fn parse(body: Str) -> Request? {
  match body.words().list() {
    ["publish", version, file] => :publish(try parse_version(version), file)
    else => none
  }
}

fn parse_version(word: Str) -> Version? { Version.of(try word.parse_digits(10)) }
