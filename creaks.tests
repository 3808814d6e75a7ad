test "the stock materials work at every sample rate" {
  _ = materials.Body(each(door, floorboard, rope), each(8000, 44_100, 192_000))
}
