import ./cut { Cut, Hole }
import ./shape { Shape }

pub type Material = fur | canvas | wool | bark

// A color is a hue in degrees, with a saturation and a lightness out of 100.
pub table Tint | word: Str | hue: Int | saturation: Int | lightness: Int {
  white        | "White"   | 40       | 30              | 88
  cream        | "Cream"   | 42       | 46              | 78
  fawn         | "Fawn"    | 32       | 42              | 62
  tawny        | "Tawny"   | 30       | 52              | 48
  rust         | "Rust"    | 17       | 50              | 43
  brown        | "Brown"   | 24       | 34              | 35
  dark         | "Dark"    | 20       | 18              | 24
  gray         | "Gray"    | 30       | 7               | 54
  silver       | "Silver"  | 210      | 9               | 73
  smoky        | "Smoky"   | 260      | 6               | 39
  ochre        | "Ochre"   | 42       | 64              | 56
  olive        | "Olive"   | 72       | 22              | 45
  green        | "Green"   | 152      | 30              | 35
  red          | "Red"     | 356      | 54              | 44
  blue         | "Blue"    | 216      | 38              | 42
}

// `askew` is the turn at which the cover lies on the ground, and first comes onto the tent.
pub data Cover { name: Text, material: Material, tint: Tint, shape: Shape, askew: Int }

pub fn Cover.new(
  tint: Tint,
  material: Material,
  cut: Cut,
  askew: Int = 0,
  holes: [Hole] = [],
) -> Cover {
  // The color is the seed, since no camp has two covers of one color.
  shape = cut.shape(holes, Int(tint))
  Cover { name: "{tint.word} {noun(material)}", material, tint, shape, askew }
}

table noun(material: Material) -> Str {
  :fur    => "hide"
  :canvas => "canvas"
  :wool   => "blanket"
  :bark   => "bark"
}
