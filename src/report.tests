import ./analyst { Event, Reads, World }
import ./samples { assess }
import ./skeptic { expect_true_causes }

// main.tests does this through the whole program, but can afford far fewer histories.
test "each listed step has a cause, and each cause and chain is true" (
  reads: Reads,
  events: List<Event>,
) {
  var world = World.new(reads)
  for event in events {
    _ = world.apply(event)
    expect_true_causes(world, plan(assess(world)))
  }
}
