import random
import ./plane { Point }

fn random_box(edit rng: random.Rng, x: Int) -> Bounds {
  y = rng.below(100)
  Bounds.between(
    Point { x: i32(x), y: i32(y) },
    Point { x: i32(x + rng.below(20)), y: i32(y + rng.below(20)) },
  )
}

test "it finds what a plain search does, at each depth of the tree" (seed: u32) {
  var rng = random.new(seed)
  for count in [0, 1, 16, 17, 64, 65, 512, 513, 1000] {
    boxes = List.filled_by(count, i => random_box(edit rng, i))
    area = random_box(edit rng, rng.below(count + 1))
    var found = List<Bounds>(), tried = 0
    is_found = BoxTree.new(count, i => boxes[i]).any_near(area, i => {
      if boxes[i].meets(area) { found.push(boxes[i]) }
      tried += 1
      false
    })

    expect not is_found and found == boxes.filter(box => box.meets(area))
    expect tried <= 64
  }
}
