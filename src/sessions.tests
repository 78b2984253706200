import sim

test "however often messages repeat, a station gets them all, and a little at a time" {
  simulate(only: [], () => {
    var sessions = Sessions(), unsent = Map<Text, Int>()
    station = Station { role: :sealer, name: "s" }
    id = sessions.open(station)
    for _ in 0..10 {
      for _ in 0..Sim.below(4) {
        (message, times) = ("{Sim.below(5)}".repeat(500), [1, 2, 400][Sim.below(3)])
        for _ in 0..times { sessions.tell(station, message) }
        unsent.get_or_insert(message, 0) += times
      }

      expect sessions.has_news(id) == not unsent.is_empty()
      output = sessions.take_output(id) else panic("the session was replaced")
      expect output.size < 100_000

      // Apart from repeats they keep their order, and no message is held up by another's repeats.
      expect Set.of(output.lines().map(line => "{line}")).keys() == unsent.keys()
      for line in output.lines() { unsent[line] -= 1 }
      expect unsent.all((_, times) => times >= 0)
      unsent.retain((_, times) => times > 0)
    }
  })
}
