import ./testing/tour

test "every aside can be heard" {
  heard = tour.everything_heard().keys()
  for place in Place.all {
    for aside in script_at(place).asides {
      expect heard.any(reply => reply.recording.place == place and reply.asides.has(aside.text))
    }
  }
}
