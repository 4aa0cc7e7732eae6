import system { FakeLog, FakeStdout }

// The first two tables were checked by hand. Taro carries mirror with a chance of 1/2, and of 1/33
// after five scaled fry, so a fry has mirror scales with a chance of 1/4, and then of 1/66. The
// third was checked by a separate sum over the parents' and the daughter's genes.
test "the demo prints the odds for each plan, and explains the one that's impossible" {
  var stdout = FakeStdout.new()
  code = with Console = edit stdout, Log = FakeLog.new() { main() }
  expect code == 0
  expect stdout.out.utf8_lossy() == """
    A fry of Hana and Taro (at most 36 states)
      white scaled  44.4%  71/160
      white mirror  14.8%  71/480
      red scaled    30.6%  49/160
      red mirror    10.2%  49/480
    The same, given that last year's five were all scaled (at most 48 states)
      white scaled  58.3%  923/1584
      white mirror   0.9%  71/7920
      red scaled    40.2%  637/1584
      red mirror     0.6%  49/7920
    A fry of Taro and a daughter, culling until she's red (at most 48 states)
      white scaled  60.5%  10643/17600
      white mirror   0.7%  367/52800
      red scaled    38.4%  6757/17600
      red mirror     0.4%  233/52800
    A fry of the sixth generation, crossing siblings each time (at most 450 states)
      white scaled  29.7%  214099/720896
      white mirror  18.5%  666977/3604480
      red scaled    31.9%  230061/720896
      red mirror    19.9%  716703/3604480
    With a hunch about Hana, the run stopped while observing "Hana has no red allele": the observations can't all be true

    """
}
