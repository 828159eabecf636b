// The heavy work of turning a sketch into ground. The page runs this module as Wasm.
import ../sheet
import ../sketch { Sketch }
import ../water/drainage { Drainage }
import ../water/terrain { Cell, Terrain }
import ./coast { Coast }
import ./erosion
import ./relief

export fn terrain_for(sketch: Sketch) -> Terrain {
  claim Coast.of(sketch).plan.is_kept_by(result)

  coast = Coast.of(sketch)
  erosion.weathered(relief.fit(sketch, coast), coast)
}

// Whether each cell of the finished map is dry.
export fn dry_land(sketch: Sketch) -> List<Bool> {
  water = Drainage(terrain_for(sketch))
  List.filled_by(water.size(), at => water.is_dry(Cell(at)))
}
