import codec

test "a fingerprint is made as the saved ones were" {
  expect codec.hex(of_no_steps.then("THREAD s 1 moss").then("CUT s 1").digest)
    == "b3805f7681d70887d7c1b3c5eaa0c7ba5d7ae3ccba9c1b1cbc3d5cf566cde127"
}
