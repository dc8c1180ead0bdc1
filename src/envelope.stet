// Signs and checks datagrams. A request is `TAG CALLER STAMP BODY`, and a reply is
// `TAG STAMP BODY`. A reply's tag also covers its request's, so it can't be used for another one.
import codec
import settings
import sha256

pub type Key = [u8; 32]

// A request with a valid tag. It may still be a copy of an earlier one.
pub type Envelope {
  pub readonly caller: Text,
  pub readonly stamp: Moment,  // when it was sent, by the caller's clock
  pub readonly body: Text,
  pub readonly tag: Text,  // the same in every copy
  key: Key,
}

// Each caller has a key of its own, so a unit that's broken into can't speak for the others.
pub fn key_for(secret: settings.Secret, caller: Str) -> Key {
  sha256.hmac_bytes(secret.expose(), caller)
}

pub fn parse_time(word: Str) -> Moment? { Moment.checked_from_ms(try word.parse_digits(10)) }

// Reads a key or a digest, which is written as 64 hex digits.
pub fn parse_32_bytes(hex: Str) -> [u8; 32]? {
  bytes = try codec.from_hex(hex)
  if bytes.size != 32 { return none }
  var parsed = [u8(0); 32]
  for i, byte in bytes { parsed[i] = byte }

  parsed
}

// Returns none unless the datagram was signed with the key of the caller that it names.
pub fn open_request(secret: settings.Secret, datagram: [u8]) -> Envelope? {
  claim if result is some(request) {
    any key_for(_, caller) returned key {
      caller == request.caller and any is_signed(used, message, tag) returned true {
        used == key and datagram == tag + [' '] + message and message.ends_with(request.body)
      }
    }
  }

  (tag, signed) = try cut_word(try datagram.utf8())
  (caller, rest) = try cut_word(signed)
  key = key_for(secret, caller)
  if not is_signed(key, signed, tag) { return none }

  (stamp, body) = try cut_word(rest)
  Envelope { caller, stamp: try parse_time(stamp), body, tag, key }
}

pub fn Envelope.seal_reply(self, body: [u8]) -> List<u8> {
  signed = concat(["{@stamp.ms()} ", body])
  concat([tag_of(@key, concat([@tag, " ", signed])), " ", signed])
}

// ## The caller's side

pub fn seal_request(key: Key, caller: Str, stamp: Moment, body: Str) -> Text {
  signed = "{caller} {stamp.ms()} {body}"
  "{tag_of(key, signed)} {signed}"
}

// Returns the body, or none unless the datagram is the server's reply to this request.
pub fn open_reply(key: Key, request: Str, datagram: [u8]) -> [u8]? {
  (request_tag, _) = try cut_word(request)
  (tag, rest) = datagram.cut(' ')
  signed = try rest
  if not is_signed(key, concat([request_tag, " ", signed]), tag) { return none }

  signed.cut(' ').1
}

fn tag_of(key: Key, message: [u8]) -> Text { codec.hex(sha256.hmac(key, message).to_send()) }

fn is_signed(key: Key, message: [u8], tag: [u8]) -> Bool {
  sha256.constant_time_eq(tag_of(key, message), tag)
}

fn cut_word(text: Str) -> (Str, Str)? {
  (word, rest) = text.cut(' ')
  (word, try rest)
}
