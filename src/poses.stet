// Chooses how a piece lies on its card and its templates.
import ./balance
import ./grid { Cube }
import ./motions
import ./turns
import ./view { about_face }
import ./visibility { shows_in_pose }

// Turns a piece to lie the way that's easiest to copy from a drawing of each side.
pub fn best_pose(piece: [Cube]) -> List<Cube> {
  claim motions.are_congruent(piece, result)

  poses = turns.orientations(piece).sorted()
  poses.min_by(pose => pose_faults(pose)) else panic("every shape has an orientation")
}

// Lists what makes a pose hard to read, worst first.
fn pose_faults(pose: [Cube]) -> List<Int> {
  behind = about_face.about_origin(pose)
  var never_seen = 0, seen_once = 0
  for index, cube in pose {
    views = [shows_in_pose(cube, pose), shows_in_pose(behind[index], behind)].count(shows => shows)
    if views == 0 { never_seen += 1 }
    if views == 1 { seen_once += 1 }
  }

  size = grid.extent(pose)
  tips = if balance.stands([copy pose]) { 0 } else { 1 }
  [never_seen, size.z, tips, pose.sum(cube => cube.z), size.y, seen_once]
}
