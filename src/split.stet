// One minute's water, divided into layers. The rest of the program only estimates what each source
// drew. However wrong an estimate is, no water is made up or lost here.
import ./meter { Volume }

// The layers go from the bottom of the chart to the top, and the last one is other use.
pub type Split { pub readonly metered: Volume, pub readonly layers: List<Int> }
  claim @layers.sum() == @metered
  claim every layer in @layers { layer >= 0 }

// Gives each source its estimate, in order, for as long as the metered water lasts.
pub fn Split.new(metered: Volume, estimates: [Size]) -> Split {
  claim result.metered == metered and result.layers.size == estimates.size + 1

  // No source is blamed for more than its estimate, so what fits none stays other use.
  claim every i in 0..estimates.size { result.layers[i] <= estimates[i] }

  // The first is served before all the others.
  claim if estimates.size > 0 { result.layers[0] == min(estimates[0], metered) }

  // And other use gets nothing until every source has its whole estimate.
  claim if result.layers[estimates.size] > 0 {
    every i in 0..estimates.size { result.layers[i] == estimates[i] }
  }

  var layers = List<Int>(), left = Int(metered)
  for estimate in estimates {
    layer = min(estimate, left)
    layers.push(layer)
    left -= layer
  }

  layers.push(left)
  Split { metered, layers }
}

// The height of the line between layers that has `count` of them below it.
pub fn Split.height(self, count: Size) -> Int {
  require count <= @layers.size

  @layers[..count].sum()
}

// Drawn between these heights, the layers fill the area under the flow curve and never cross.
pub proof fn layers_fill_the_curve(split: Split) {
  claim split.height(0) == 0 and split.height(split.layers.size) == split.metered
  claim every i in 0..split.layers.size {
    split.height(i + 1) - split.height(i) == split.layers[i] >= 0
  }
}

expect Split(10, [1, 6]).layers == [1, 6, 3]
expect Split(10, [1, 60, 5]).layers == [1, 9, 0, 0]
expect Split(0, [4]).layers == [0, 0]
expect Split(7, []).layers == [7]
