// Catches mistakes as a user's program would. `expect … fails` isn't enough here, since it compiles
// where a `catch` doesn't.

import patchblock { record }

test "a user can catch a recording's mistake, and say what it was" {
  message = "{record((edit r) => r.image(0, 0, 0, 0, 1 << 31)).unfilled()}" catch e { "{e}" }
  expect message == "2147483648 doesn't fit in a command's 32 bits"
}
