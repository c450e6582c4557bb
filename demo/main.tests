import system { FakeLog, FakeStdout }

test "the demo prints its tour" {
  var stdout = FakeStdout.new()
  with Console = edit stdout, Log = FakeLog.new() { main() }
  expect stdout.out.utf8_lossy() == """
    # Searching
    connections: Staying connected
    connections: Connecting flights
    news: News of the week

    # Traces
    connections -> connect (plural: drop -s; last suffix: drop -ion)
    ponies -> pony (plural: -ies to -y)

    # What each rule merges
    plural: drop -s
      connection = connection + connections
    participle: drop -ed
      connect = connect + connected
    last suffix: drop -ion
      connect = connect, connected + connection, connections

    # An audit
    Group 2 was split:
      gas -> ga (plural: drop -s)
      gases -> gase (plural: drop -s)
      gas would stem to gas, but a rule fired (plural: drop -s)
      gases would stem to gas, but a rule refused it (final e: drop -e)
    Group 3 was split:
      run, running -> run (participle: -nning to -n)
      ran -> ran
      No single rule is to blame.
    Groups 0, 1 were wrongly merged as organ:
      organ, organs -> organ
      organize, organized -> organ (last suffix: drop -ize)

    """
}
