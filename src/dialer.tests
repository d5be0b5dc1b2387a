test "signals are read across any break in the output, and after a line that's too long" {
  output = concat(["human\r\n", "x".repeat(max_line_bytes), "machine\nkey 1\nkey 9"])
  cut = each(0, 3, 7, 500, output.size - 14, output.size - 2)
  var listener = Listener.new()
  expect listener.read(output[..cut], false) + listener.read(output[cut..], false)
    == [:human, :well_key]
  expect listener.read([], true) == [:help_key]
}
