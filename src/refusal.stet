// Why a request is refused. The reply is `error` and the case's name.
pub type Refusal =
  | malformed        // It isn't a request that this caller has, or a value is out of range.
  | bad_clock        // Its stamp is too far from the server's time.
  | stale            // This unit has already reported, with the same stamp or a later one.
  | forbidden        // The caller is neither the operator nor a unit of the network.
  | unknown_bus      // The bus is on no route.
  | no_release       // Nothing has been published yet.
  | wrong_version    // That isn't the version that's being rolled out.
  | report_first     // The unit's latest report didn't come from this address.
  | not_terminal     // Only a terminal can switch a bus.
  | not_here         // The bus's receipts don't show it in range of this unit now.
  | heard_elsewhere  // Another unit may have heard the bus since. Report it afresh, and ask again.
  | incomplete       // The bus's newest receipt doesn't list every piece under this version.
  | corrupt          // The bus's file has the wrong digest.
  | no_such_file     // The inbox has no file of that name.
  | bad_file_size    // The file is empty or too large.
  | version_used     // Versions only go up, and a version's contents never change.
  | too_fast         // The caller has used up its quota, and should wait a second.
  | unavailable      // The server couldn't read or save. The request may have taken effect.
