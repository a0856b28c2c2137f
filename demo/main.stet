// Stores a made-up town, decodes one view of it as a phone would, and prints that as an SVG
// picture.

import walkmap { Bounds, Building, Method, Point }
import ./town

fn main() {
  map = town.with_districts(10, 3)
  tiles = walkmap.encode(map.buildings, map.footpaths)
  size = tiles.sum(tile => tile.bytes.size)
  Log.line("{map.buildings.size} buildings take {size} bytes in {tiles.size} tiles")

  view = Bounds.between(Point { x: 20_000, y: 20_000 }, Point { x: 58_000, y: 45_000 })
  Console.print(`<svg xmlns="http://www.w3.org/2000/svg" viewBox="20000 -45000 38000 27000">`)
  Console.print(`<g transform="scale(1 -1)" stroke="#444" stroke-width="15" fill-rule="evenodd">`)
  for path in map.footpaths {
    style = "fill='none' stroke='#ddd' stroke-width='{path.width}'"
    Console.print("<polyline points='{listed(path.points)}' {style}/>")
  }

  for tile in tiles {
    if not tile.bounds.meets(view) { continue }

    // The methods only color the picture. A phone has just the bytes.
    methods = Map.of(tile.contents, entry => (entry.id, entry.method))
    for building in walkmap.decode_view(tile.bytes, view) {
      draw(building, methods.get(building.id) else panic("the tile lists its buildings"))
    }
  }

  Console.print("</g><rect x='20000' y='-20000' width='38000' height='2000' fill='white'/>")
  for i, method in Method.all {
    x = 21_000 + 7000 * i
    Console.print("<circle cx='{x}' cy='-19000' r='400' fill='{color(method)}'/>")
    label = method.name.replace("_", " ")
    Console.print("<text x='{x + 600}' y='-18750' font-size='700'>{label}</text>")
  }

  Console.print("</svg>")
}

fn draw(building: Building, method: Method) {
  holes = building.courtyards.map(yard => "M{listed(yard.outline)}Z").join("")
  Console.print("<path d='M{listed(building.outline)}Z{holes}' fill='{color(method)}'/>")
}

fn listed(points: [Point]) -> Text { points.map(point => "{point.x},{point.y}").join(" ") }

table color(method: Method) -> Str {
  :squared       => "#e9b872"
  :shifted_copy  => "#a6cee3"
  :mirrored_copy => "#5b9bd5"
  :free          => "#9fcf8b"
  :exact         => "#e07a6f"
}
