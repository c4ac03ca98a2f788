// Sorts a shift's crop by what became of it.
import ./packing { Fruit }
import ./simulation/machine { Machine }
import ./sizes { SizeClass, Sizes }

// The fruit that was shipped as one size, and how many cartons it took.
pub data SizeTotal { class: SizeClass, fruit: List<Fruit> = [], full: Size = 0, short: Size = 0 }

pub data Totals { sizes: List<SizeTotal>, rejected: List<Fruit>, left_over: List<Fruit> }

spec fn Totals.count_of(self, fruit: Fruit) -> Int {
  @sizes.sum(size => size.fruit.count_of(fruit))
    + @rejected.count_of(fruit)
    + @left_over.count_of(fruit)
}

pub fn Totals.new(machine: Machine, sizes: Sizes) -> Totals {
  // Each fruit of the crop is counted exactly once, and no other is.
  claim every fruit: Fruit {
    result.count_of(fruit) == if machine.is_in_crop(fruit) { 1 } else { 0 }
  }

  var totals = Totals {
    sizes: sizes.classes.sorted_by(class => class.count).map(class => SizeTotal { class }),
    rejected: machine.rejected,
    left_over: machine.ungraded(),
  }

  for at, carton in machine.shipped {
    invariant every fruit: Fruit {
      totals.count_of(fruit) + machine.shipped[at..].sum(later => later.fruit.count_of(fruit))
        == if machine.is_in_crop(fruit) { 1 } else { 0 }
    }

    class = carton.class(sizes)
    if edit totals.sizes.first_where(size => size.class == class) is some(size) {
      size.fruit.extend(carton.fruit)
      if carton.is_full(sizes) { size.full += 1 } else { size.short += 1 }
    } else {
      totals.left_over.extend(carton.fruit)  // A rule was broken, and the audit says so.
    }
  }

  totals
}
