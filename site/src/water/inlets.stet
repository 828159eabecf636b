// The rules for a river that comes to a lake from below.
import ./branches { are_feeders, has_outflow, leaving }
import ./drainage { Drainage }
import ./lakes { Lake }
import ./rivers { Rivers, is_at_least }
import ./terrain { Cell }

// Whether this is the last dry cell of a stream that flows into the lake.
spec fn is_inlet(water: Drainage, lake: Lake, cell: Cell) -> Bool {
  cell < water.size() and not water.is_lake(cell) and lake.cells.has(water.downstream(cell))
}

// At an outlet, a river chooses between a lake and a dry branch by all the water that leaves the
// lake.
pub proof fn a_lake_is_one_branch(water: Drainage, network: Rivers, lake: Lake, dry: Cell) {
  require network.are_true_of(water) and lakes.find(water).has(lake)
  require dry < water.size() and not water.is_lake(dry) and water.downstream(dry) == lake.outlet
  claim if network.sources[lake.outlet] == dry { water.counts[dry] >= leaving(water, lake) }
  claim if lake.cells.has(network.sources[lake.outlet]) {
    leaving(water, lake) >= water.counts[dry]
  }

  prove lake.is_true_of(water) and has_outflow(water, network.scales.outflows, lake)

  reaches_the_outlet(water, network.scales.feeders, lake, lake.cells[0])
  source = network.sources[lake.outlet]
  if lake.cells.has(source) {
    prove water.downstream(source) == lake.outlet and dry != lake.outlet
    prove network.scales.outflows[source].0 == leaving(water, lake)
    prove network.scales.weight(water, source) >= network.scales.weight(water, dry)
  }
}

// A river that runs up into a lake goes on above it by a stream that's as great as any other.
pub proof fn goes_on_by_the_greatest_stream(
  water: Drainage,
  network: Rivers,
  lake: Lake,
  stream: Cell,
) {
  require network.are_true_of(water) and lakes.find(water).has(lake)
  require lake.cells.has(network.sources[lake.outlet]) and is_inlet(water, lake, stream)
  claim any inlet in 0..water.size() {
    is_inlet(water, lake, inlet)
      and network.ends[inlet] == network.ends[lake.outlet]
      and is_at_least(water, inlet, stream)
  }

  feeders = network.scales.feeders
  source = network.sources[lake.outlet]
  reaches_the_outlet(water, feeders, lake, water.downstream(stream))
  prove water.downstream(source) == lake.outlet and not water.is_lake(lake.outlet)
  prove every exit in lake.cells {
    if water.downstream(exit) == lake.outlet and not water.is_lake(feeders[exit]) {
      not water.is_lake(feeders[source]) and is_at_least(water, feeders[source], feeders[exit])
    }
  } by {
    prove has_outflow(water, network.scales.outflows, lake)
    if water.downstream(exit) == lake.outlet {
      prove water.is_lake(exit) and water.is_lake(source)
      prove network.scales.outflows[exit] == network.scales.outflows[source]
    }
  }

  prove not water.is_lake(feeders[source]) and is_at_least(water, feeders[source], stream)
  comes_from_its_feeder(water, network, lake, source)
}

// The water of this cell leaves by one whose feeder is at least as great.
proof fn reaches_the_outlet(water: Drainage, feeders: [Cell], lake: Lake, cell: Cell) {
  require are_feeders(water, feeders) and lake.is_true_of(water) and lake.cells.has(cell)
  claim any exit in lake.cells {
    water.downstream(exit) == lake.outlet
      and if not water.is_lake(feeders[cell]) {
        not water.is_lake(feeders[exit]) and is_at_least(water, feeders[exit], feeders[cell])
      }
  }

  decreases water.routes.ranks[cell]

  next = water.downstream(cell)
  if water.is_lake(next) { reaches_the_outlet(water, feeders, lake, next) }
}

proof fn comes_from_its_feeder(water: Drainage, network: Rivers, lake: Lake, cell: Cell) {
  require network.are_true_of(water) and lake.is_whole(water) and lake.cells.has(cell)
  require not water.is_lake(network.scales.feeders[cell])

  spec feeder = network.scales.feeders[cell]
  claim is_inlet(water, lake, feeder) and network.ends[feeder] == network.ends[cell]

  decreases water.routes.order.size - water.routes.ranks[cell]

  source = network.sources[cell]
  prove source != cell and network.scales.feeders[source] == feeder
  if water.is_lake(source) { comes_from_its_feeder(water, network, lake, source) }
}
