// Groups some cities by the distance between them, and draws the tree.

import mergetrees { Groups, Node, Tree }

data City { name: Text, latitude: F64, longitude: F64 }

const cities: List<City> = [
  City { name: "Lisbon", latitude: 38.72, longitude: -9.14 },
  City { name: "Oslo", latitude: 59.91, longitude: 10.75 },
  City { name: "Athens", latitude: 37.98, longitude: 23.73 },
  City { name: "Helsinki", latitude: 60.17, longitude: 24.94 },
  City { name: "Madrid", latitude: 40.42, longitude: -3.70 },
  City { name: "Istanbul", latitude: 41.01, longitude: 28.98 },
  City { name: "Stockholm", latitude: 59.33, longitude: 18.07 },
  City { name: "Barcelona", latitude: 41.39, longitude: 2.17 },
  City { name: "Sofia", latitude: 42.70, longitude: 23.32 },
]

const earth_radius_km = 6371.0

// The haversine formula.
fn kilometers(a: City, b: City) -> F64 {
  north = ((b.latitude - a.latitude).to_radians() / 2.0).sin()
  east = ((b.longitude - a.longitude).to_radians() / 2.0).sin()
  narrowing = a.latitude.to_radians().cos() * b.latitude.to_radians().cos()
  2.0 * earth_radius_km * (north * north + narrowing * east * east).sqrt().asin()
}

// Prints a branch. Its first line starts with `lead`, and the rest with `indent`. A tree can be as
// deep as it has items, so walk a large one with a list of pending nodes instead.
fn draw(tree: Tree, node: Node, lead: Str, indent: Str) {
  // allow(may-not-terminate): each call goes down a level, in a tree of only nine cities.
  match node {
    :leaf(item) => Console.print("{lead}{cities[item].name}")
    :join(at) => {
      join = tree.joins[at]
      Console.print("{lead}{join.height.to_fixed(0)} km")
      draw(tree, join.left, "{indent}├─ ", "{indent}│  ")
      draw(tree, join.right, "{indent}└─ ", "{indent}   ")
    }
  }
}

fn describe(groups: Groups) -> Text {
  groups.members().map(group => group.map(item => cities[item].name).join(", ")).join(" | ")
}

fn main() {
  var tree = mergetrees.build(cities, :average, kilometers)
  tree.order_leaves(cities, kilometers)
  if tree.root() is some(root) { draw(tree, root, "", "") }

  Console.print("Largest gap: {describe(tree.cut_at_largest_gap())}")
  Console.print("Two groups:  {describe(tree.cut_into(2))}")
  Console.print("At 550 km:   {describe(tree.cut_at_height(550.0))}")

  for suggestion in tree.suggest_cuts(cities, 2, 5, kilometers) {
    strays = suggestion.cut().strays().map(item => cities[item].name)
    Console.print(
      "{suggestion.count} groups score {suggestion.score.to_fixed(2)}, with strays {strays}"
    )
  }
}
