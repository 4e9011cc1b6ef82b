// A cut as the page presents it: each basket with a name, a color and a label.
import ./labels { Label }
import ./ratings { Ratings, are_distinct }
import ./tree { Basket, Tree }
import ./words { Subject }

pub table Fruit | plural: Str   | color: Literal {
  apple         | "Apples"      | "#f2765f"
  blueberry     | "Blueberries" | "#85acf0"
  pear          | "Pears"       | "#b9d04f"
  plum          | "Plums"       | "#bf94e0"
  orange        | "Oranges"     | "#f8a63f"
  lime          | "Limes"       | "#5fcba0"
  lemon         | "Lemons"      | "#f7df58"
  cherry        | "Cherries"    | "#f08bb8"
  fig           | "Figs"        | "#bfa08e"
  sloe          | "Sloes"       | "#8fc9d6"
}

// Baskets of books have colors of their own, so that none seems to belong to a basket of members.
table Binding | color: Literal {
  sand        | "#e2c68f"
  sage        | "#aec7a2"
  rose        | "#e6b0ae"
  slate       | "#aebbd2"
  clay        | "#dca584"
  mist        | "#abd4d0"
  heather     | "#cbb5d6"
  moss        | "#c6c888"
}

// `number` counts the baskets in the order that a descending saw makes them. So when one is
// divided, its left part keeps its fruit, and no other basket's changes.
pub data Crop {
  key number: Size,
  subject: Subject,
  basket: Basket,
  names: List<Text>,
  label: Label,
}

pub fn harvest(table: Ratings, tree: Tree, height: Int, subject: Subject) -> List<Crop> {
  claim result.map(crop => crop.basket) == tree.cut(height)
  claim every crop in result {
    crop.label == labels.label(table, crop.basket.members, table.scale())
  }

  // The cards show the names, so the rule about baskets has to hold of those too.
  claim every crop in result {
    crop.names == crop.basket.members.map(member => table.row_names[member])
  }

  claim if are_distinct(table.row_names) and tree.order.size == table.rows.size {
    every name in table.row_names { result.count(crop => crop.names.has(name)) == 1 }
  } by {
    names_fall_with_members(table.row_names, result)
  }

  scale = table.scale()
  tree.cut(height).map(basket => Crop {
    number: if basket.start == 0 { 0 } else { tree.forks.size - tree.forks[basket.start - 1].step },
    subject,
    basket,
    names: basket.members.map(member => table.row_names[member]),
    label: labels.label(table, basket.members, scale),
  })
}

// If no two names are the same, a name is on as many cards as its member is in baskets.
proof fn names_fall_with_members(names: [Text], crops: [Crop]) {
  require are_distinct(names)
  require every crop in crops {
    (every member in crop.basket.members { 0 <= member < names.size })
      and crop.names == crop.basket.members.map(member => names[member])
  }

  claim every member, name in names {
    crops.count(crop => crop.names.has(name))
      == crops.map(crop => crop.basket).count(basket => basket.members.has(member))
  }
}

pub fn Crop.fruit(self) -> Fruit { Fruit.all[@number % Fruit.all.size] }

fn Crop.binding(self) -> Binding { Binding.all[@number % Binding.all.size] }

pub fn Crop.color(self) -> Literal {
  match @subject {
    :members => @fruit().color
    :books => @binding().color
  }
}

pub fn Crop.title(self) -> Text {
  (name, kinds) = match @subject {
    :members => ("The {@fruit().plural}", Fruit.all.size)
    :books => ("The {@binding().name} basket", Binding.all.size)
  }

  if @number < kinds { name } else { "{name} {@number / kinds + 1}" }
}
