// Small islands for the tests of the water's rules.
import random
import ./terrain { Height, Terrain }

// A ring of hills round a hollow at cell 18. The ring's lowest gap is cell 19, at a height of 5.
pub fn crater() -> Terrain {
  Terrain {
    stride: 7,
    heights: [
      0, 0, 0, 0, 0, 0, 0, 0,
      0, 0, 9, 8, 7, 6, 0,
      0, 0, 9, 2, 5, 3, 0, 0,
      0, 0, 9, 8, 7, 6, 0,
      0, 0, 0, 0, 0, 0, 0, 0,
    ],
  }
}

// A long hollow from cell 17 to cell 20, whose rim has a gap at each end. Both are 5 high.
pub fn trough() -> Terrain {
  Terrain {
    stride: 7,
    heights: [
      0, 0, 0, 0, 0, 0, 0, 0,
      0, 9, 9, 9, 9, 9, 0,
      0, 5, 2, 4, 3, 1, 5, 0,
      0, 9, 9, 9, 9, 9, 0,
      0, 0, 0, 0, 0, 0, 0, 0,
    ],
  }
}

// With so few heights there are many ties, flats and lakes within lakes.
pub fn rough_island(width: u8, ground: [u8]) -> Terrain {
  var heights: List<Height> = [0]
  for height in ground {
    heights.push(if height % 16 == 15 { 0 } else { 1 + height % 5 })
  }

  Terrain { stride: 2 + width % 5, heights }
}

// About half of this is under lakes, which have bays, islands, and now and then the same outlet.
pub fn lakeland(seed: Int) -> Terrain {
  var dice = random.new(seed)
  heights = List.filled_by(200, cell => {
    if cell < 13 {
      Height(0)
    } else if cell < 26 or dice.below(20) < 8 + seed % 5 {
      Height(5 + dice.below(3))
    } else {
      Height(1 + dice.below(4))
    }
  })

  Terrain { stride: 12, heights }
}
