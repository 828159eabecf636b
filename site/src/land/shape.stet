// The heavy work of turning a sketch into ground. The page runs this module as Wasm.
import ../sheet
import ../sketch { Sketch }
import ../water/terrain { Terrain }
import ./coast { Coast }
import ./erosion
import ./relief

export fn terrain_for(sketch: Sketch) -> Terrain {
  claim Coast.of(sketch).plan.is_kept_by(result)

  coast = Coast.of(sketch)
  erosion.weathered(relief.fit(sketch, coast), coast)
}
