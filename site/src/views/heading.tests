import ../commands { Command }

test "a turn is named as its command is, and by that command's key" {
  (key, command) = each((Key.ease_left, Command.ease_left), (Key.ease_right, Command.ease_right))
  (verb, way, name) = nudge_words(key)
  expect name.lower_ascii() == command.keys
  expect "{verb} {way.replace("a little to the ", "")} a little" == command.label
}
