// Shapes that several modules' tests use.
import ./grid { Cube }

// Reads cubes that are written as three digits each, for x, y and z, as in "000 100 110".
pub fn shape(text: Str) -> List<Cube> {
  text.words().map(word => Cube { x: digit(word[0]), y: digit(word[1]), z: digit(word[2]) })
}

fn digit(byte: u8) -> Int { Int(byte) - 48 }

pub fn mirrored(cubes: [Cube]) -> List<Cube> { cubes.map(cube => Cube { ..cube, x: -cube.x }) }

// The smallest shape that differs from its mirror image.
pub fn screw() -> List<Cube> { shape("000 100 110 111") }

// Reads several shapes, with commas between them.
pub fn shapes(text: Str) -> List<List<Cube>> { text.split(',').map(part => shape(part)) }
