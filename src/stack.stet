// The order of a minute's layers, from the bottom of the chart up: the leak, each zone in the
// timetable's order, and other use. Spec functions keep their own arithmetic, as a check on this.
import ./timetable { Zone }

pub type Source = leak | zone(Zone) | other_use

pub const leak_layer = 0

pub fn zone_layer(zone: Zone) -> Size { zone + 1 }

pub fn other_layer(zone_count: Size) -> Size { zone_layer(zone_count) }

pub fn layer_count(zone_count: Size) -> Size { other_layer(zone_count) + 1 }

pub fn source_of(layer: Size, zone_count: Size) -> Source {
  if layer == leak_layer { return :leak }
  if layer == other_layer(zone_count) { :other_use } else { :zone(layer - zone_layer(0)) }
}

// These two take an amount for each layer.
pub fn zones_water(layers: [Int]) -> [Int] { layers[zone_layer(0)..layers.size - 1] }

pub fn other_water(layers: [Int]) -> Int { layers[layers.size - 1] }

expect [0, 1, 2, 3].map(layer => source_of(layer, 2)) == [:leak, :zone(0), :zone(1), :other_use]
expect zones_water([1, 2, 3, 4]) == [2, 3] and other_water([1, 2, 3, 4]) == 4
