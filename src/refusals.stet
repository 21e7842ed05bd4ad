// Refusals that routes in several modules give.
import error

pub fn already_failed() -> error.Error {
  error.conflict("That drive has already failed.", code: "already_failed")
}
