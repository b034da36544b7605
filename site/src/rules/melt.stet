// How colors flow between squares in the heat.
import ./color { Color }
import ./grid { Side, Square, square_count }
import ./panel { Glass, Panel, Tints, layer_count, max_firings }

// How much of a neighbor's color a square takes in during one firing.
const flow_percent = 22

// Every square blends at the same moment, so each reads its neighbors as they were before.
pub fn blend(panel: Panel, wanted: Tints) -> Panel {
  claim result.cracks == panel.cracks
  claim every square in 0..square_count { result.squares[square] == melted(panel, square, wanted) }

  var squares = panel.squares
  for square in 0..square_count { squares[square] = melted(panel, square, wanted) }
  Panel { ..panel, squares }
}

fn melted(panel: Panel, square: Square, wanted: Tints) -> Glass? {
  // Melting neither adds nor loses glass, and changes no expansion number.
  claim result?.scoop == panel.squares[square]?.scoop

  // No color ever moves away from the one that the landscape wants there.
  claim if result is some(after) and panel.squares[square] is some(before) {
    every layer in 0..layer_count {
      after.tints[layer].gap(wanted[layer]) <= before.tints[layer].gap(wanted[layer])
    }
  }

  glass = try panel.squares[square]
  var tints = glass.tints
  for side in Side.all {
    if offered_from(panel, square, side) is some(offered) {
      tints = take_in(tints, offered, wanted)
    }
  }

  Glass { scoop: glass.scoop, tints, firings: min(glass.firings + 1, max_firings) }
}

// The colors that can flow into a square from one side.
fn offered_from(panel: Panel, square: Square, side: Side) -> Tints? {
  panel.squares[try panel.joined_neighbor(square, side)]?.tints
}

// Each layer takes in the offered color only if that brings it nearer to the wanted one.
fn take_in(own: Tints, offered: Tints, wanted: Tints) -> Tints {
  var tints = own
  for layer in 0..layer_count {
    mixed = own[layer].mix(offered[layer], flow_percent)
    if mixed.gap(wanted[layer]) < own[layer].gap(wanted[layer]) { tints[layer] = mixed }
  }

  tints
}

// A square's new colors depend only on its own glass, and on neighbors that no crack parts it from.
pub proof fn blends_locally(a: Panel, b: Panel, wanted: Tints, square: Square) {
  require a.cracks == b.cracks and a.squares[square] == b.squares[square]
  require every other in 0..square_count {
    if grid.are_adjacent(square, other) and not a.cracks[grid.seam_between(square, other)] {
      a.squares[other] == b.squares[other]
    }
  }

  claim blend(a, wanted).squares[square] == blend(b, wanted).squares[square]

  prove every side: Side {
    offered_from(a, square, side) == offered_from(b, square, side)
  }
}
