// Why a request is refused. The reply is `error` and the case's name.
pub type Refusal =
  | malformed      // It isn't a request, or one of its values is out of range.
  | bad_clock      // Its stamp is too far from the server's time.
  | forbidden      // This caller may not make it.
  | no_such_file   // The inbox has no file of that name.
  | bad_file_size  // The file is empty or too large.
  | version_used   // Versions only go up, and a version's contents never change.
  | unavailable    // The server couldn't read or save. The request may have taken effect.
