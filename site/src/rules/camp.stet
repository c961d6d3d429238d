// The six camps of the herders' year. Each has its own covers, and one known way to lay them.
import json { Json }
import ./cone
import ./cover { Cover }
import ./cut { Hole }
import ./drip { Run }
import ./footprint
import ./layout { Laid, Layout, Pose }
import ./shape { Shape }

pub table Camp | title: Str {
  calving      | "Calving Ground"
  hurried      | "A Hurried Pitch"
  river        | "River Crossing"
  rut          | "Antler Holes"
  first_snow   | "First Snow"
  polar_night  | "Polar Night"
}

pub Camp is Json

// `start` is how the tent is found, and `answer` is a way to make it dry.
pub type Kit {
  pub readonly covers: List<Cover>,
  pub readonly start: Layout,
  pub readonly answer: Layout,
}
  claim @start.fits(@covers.size) and @answer.fits(@covers.size)

pub fn Kit.shapes(self) -> List<Shape> { @covers.map(cover => cover.shape) }

pub fn Kit.runs(self, layout: Layout) -> List<Run> { footprint.runs(layout, @shapes()) }

pub table story(camp: Camp) -> Str {
  :calving     => "The tent is half dressed. Drag on the last two covers, and try a shower."
  :hurried     => "Not a pole shows, but it was dressed in the dark. Mend the order of the layers."
  :river       => "The sledge tipped at the ford. Turn each cover to fit, and start at the hem."
  :rut         => "A bull has holed two covers. A patch has an upper edge too, so tuck it in."
  :first_snow  => "The canvas has mostly worn out. Hides have legs, and sleet finds the notches."
  :polar_night => "A thaw is blowing in, and only fur will do. Two of the hides are torn."
}

pub fn Camp.kit(self) -> Kit {
  match self {
    :calving => calving()
    :hurried => hurried()
    :river => river()
    :rut => rut()
    :first_snow => first_snow()
    :polar_night => polar_night()
  }
}

// Each row is a cover, and then its bearing, depth and turn. The innermost comes first.
fn stack(rows: [(Int, cone.Bearing, layout.Depth, layout.Turn)]) -> Layout {
  Layout.of(rows.map(((cover, bearing, depth, turn)) => Laid {
    cover,
    pose: Pose { bearing, depth, turn },
  }))
}

fn calving() -> Kit {
  Kit {
    covers: [
      Cover(:olive, :canvas, :sweep(175.0, 430.0, 78.0)),
      Cover(:cream, :canvas, :sweep(175.0, 430.0, 78.0)),
      Cover(:red, :wool, :sweep(15.0, 240.0, 140.0)),
      Cover(:fawn, :fur, :hide(310.0, 310.0)),
      Cover(:ochre, :canvas, :sweep(165.0, 435.0, 82.0)),
    ],
    start: stack([(0, 0, 302, 0), (1, 600, 302, 0), (2, 300, 127, 0)]),
    answer: stack([
      (0, 0, 302, 0), (1, 600, 302, 0), (4, 1200, 300, 0), (2, 300, 127, 0), (3, 1200, 140, 0),
    ]),
  }
}

fn hurried() -> Kit {
  Kit {
    covers: [
      Cover(:cream, :canvas, :sweep(255.0, 425.0, 74.0)),
      Cover(:olive, :canvas, :sweep(255.0, 425.0, 74.0)),
      Cover(:ochre, :canvas, :sweep(255.0, 425.0, 74.0)),
      Cover(:brown, :fur, :hide(250.0, 330.0)),
      Cover(:white, :fur, :hide(250.0, 330.0)),
      Cover(:tawny, :fur, :hide(250.0, 330.0)),
      Cover(:red, :wool, :sweep(15.0, 175.0, 108.0)),
      Cover(:blue, :wool, :sweep(15.0, 175.0, 108.0)),
    ],
    start: stack([
      (7, 1353, 91, 0), (0, 300, 340, 0), (4, 600, 200, 90), (2, 1500, 340, 0), (5, 1200, 200, 90),
      (6, 450, 95, 0), (1, 900, 340, 0), (3, 0, 200, 90),
    ]),
    answer: stack([
      (0, 300, 340, 0), (1, 900, 340, 0), (2, 1500, 340, 0), (3, 0, 200, 90), (4, 600, 200, 90),
      (5, 1200, 200, 90), (6, 450, 95, 0), (7, 1353, 91, 0),
    ]),
  }
}

fn river() -> Kit {
  Kit {
    covers: [
      Cover(:cream, :canvas, :sheet(70.0, 400.0, 340.0), askew: 180),
      Cover(:white, :bark, :sheet(430.0, 470.0, 200.0), askew: 75),
      Cover(:blue, :wool, :sweep(15.0, 265.0, 100.0), askew: 120),
      Cover(:olive, :canvas, :sweep(200.0, 430.0, 62.0), askew: 210),
      Cover(:fawn, :fur, :hide(290.0, 330.0), askew: 45),
      Cover(:silver, :bark, :sheet(430.0, 470.0, 200.0), askew: 330),
      Cover(:ochre, :canvas, :sheet(70.0, 400.0, 340.0), askew: 90),
      Cover(:brown, :fur, :hide(260.0, 300.0), askew: 300),
    ],
    start: stack([]),
    answer: stack([
      (5, 1365, 326, 355), (1, 386, 319, 5), (3, 813, 343, 10), (4, 968, 161, 35), (0, 69, 286, 5),
      (6, 1509, 102, 10), (2, 381, 137, 0),
    ]),
  }
}

fn rut() -> Kit {
  Kit {
    covers: [
      Cover(:cream, :canvas, :sweep(180.0, 425.0, 74.0), holes: [
        Hole { x: 30.0, y: -22.0, radius: 22.0 },
      ]),
      Cover(:green, :canvas, :sweep(180.0, 425.0, 74.0), askew: 30),
      Cover(:ochre, :canvas, :sweep(180.0, 425.0, 74.0), askew: 330, holes: [
        Hole { x: -70.0, y: -20.0, radius: 24.0 },
      ]),
      Cover(:red, :wool, :sweep(15.0, 230.0, 106.0), askew: 270),
      Cover(:blue, :wool, :sweep(15.0, 230.0, 106.0), askew: 60),
      Cover(:white, :bark, :sheet(150.0, 150.0, 95.0)),
      Cover(:dark, :fur, :hide(130.0, 170.0), askew: 60),
    ],
    start: stack([(0, 300, 302, 0)]),
    answer: stack([
      (0, 300, 302, 0), (1, 903, 298, 0), (2, 1500, 304, 0), (5, 360, 255, 90), (6, 1360, 260, 0),
      (3, 450, 122, 0), (4, 1351, 105, 0),
    ]),
  }
}

fn first_snow() -> Kit {
  Kit {
    covers: [
      Cover(:brown, :fur, :hide(290.0, 350.0), askew: 30),
      Cover(:olive, :canvas, :sweep(220.0, 430.0, 66.0), askew: 165),
      Cover(:white, :fur, :hide(280.0, 340.0), askew: 285),
      Cover(:red, :wool, :sheet(260.0, 290.0, 220.0), askew: 15),
      Cover(:gray, :fur, :hide(300.0, 360.0), askew: 135),
      Cover(:tawny, :fur, :hide(270.0, 320.0), askew: 240),
      Cover(:cream, :canvas, :sheet(90.0, 330.0, 280.0), askew: 255),
      Cover(:dark, :fur, :hide(280.0, 330.0)),
      Cover(:fawn, :fur, :hide(260.0, 310.0), askew: 75),
    ],
    start: stack([]),
    answer: stack([
      (0, 357, 319, 75), (1, 845, 314, 0), (2, 1344, 317, 105), (4, 1750, 320, 110),
      (7, 760, 126, 0), (6, 1363, 64, 355), (5, 130, 155, 50), (3, 1535, 115, 325),
    ]),
  }
}

fn polar_night() -> Kit {
  Kit {
    covers: [
      Cover(:white, :fur, :hide(270.0, 330.0), askew: 20),
      Cover(:brown, :fur, :hide(280.0, 340.0), askew: 100, holes: [
        Hole { x: 45.0, y: 50.0, radius: 18.0 },
      ]),
      Cover(:silver, :fur, :hide(260.0, 320.0), askew: 200),
      Cover(:tawny, :fur, :hide(270.0, 340.0), askew: 310),
      Cover(:dark, :fur, :hide(250.0, 310.0), askew: 60),
      Cover(:cream, :fur, :hide(280.0, 330.0), askew: 250, holes: [
        Hole { x: -50.0, y: -40.0, radius: 18.0 },
      ]),
      Cover(:gray, :fur, :hide(260.0, 300.0), askew: 150),
      Cover(:rust, :fur, :hide(250.0, 300.0), askew: 340),
      Cover(:fawn, :fur, :hide(240.0, 290.0), askew: 80),
      Cover(:smoky, :fur, :hide(220.0, 270.0), askew: 225),
    ],
    start: stack([]),
    answer: stack([
      (1, 68, 379, 40), (4, 1106, 355, 110), (5, 1319, 305, 120), (0, 1588, 349, 70),
      (3, 808, 310, 95), (2, 448, 323, 75), (8, 1619, 193, 95), (6, 230, 134, 330),
      (7, 939, 121, 25),
    ]),
  }
}
