// The size classes of avocados. Each is named for how many fill a carton.

pub type Grams = u16 where it >= 1
pub type Count = u8 where it >= 1

pub data SizeClass { count: Count, lightest: Grams, heaviest: Grams }

pub fn SizeClass.fits(self, grams: Grams) -> Bool { @lightest <= grams <= @heaviest }

// The classes that a shift grades to. There may be gaps between their weights.
pub type Sizes { pub readonly classes: List<SizeClass> }
  // No two share a count or a weight.
  claim every j, later in @classes {
    every i in 0..j {
      @classes[i].count != later.count
        and (@classes[i].heaviest < later.lightest or later.heaviest < @classes[i].lightest)
    }
  }

// The sizes of a 4 kg carton.
pub const standard = Sizes {
  classes: [
    SizeClass { count: 12, lightest: 300, heaviest: 65_535 },
    SizeClass { count: 14, lightest: 260, heaviest: 299 },
    SizeClass { count: 16, lightest: 230, heaviest: 259 },
    SizeClass { count: 18, lightest: 205, heaviest: 229 },
    SizeClass { count: 20, lightest: 185, heaviest: 204 },
    SizeClass { count: 24, lightest: 1, heaviest: 184 },
  ],
}

pub fn Sizes.class_of(self, grams: Grams) -> SizeClass? {
  claim if result is some(class) { @classes.has(class) }
  claim every class in @classes {
    (result == class) == (class.lightest <= grams <= class.heaviest)
  }

  @classes.first_where(class => class.fits(grams))
}

// Why a class can't be one of the sizes.
pub type Clash = backwards | same_count(Count) | shares_weights_with(Count)

pub Clash is Shown {
  fn text(self) -> Text {
    match self {
      :backwards => "the lightest weight exceeds the heaviest"
      :same_count(count) => "there's already a size {count}"
      :shares_weights_with(count) => "the weights overlap those of size {count}"
    }
  }
}

pub fn Sizes.new() -> Sizes { Sizes { classes: [] } }

pub fn Sizes.add(edit self, class: SizeClass) {
  claim @classes == if succeeds { old @classes + [class] } else { old @classes }
  claim succeeds
    == (class.lightest <= class.heaviest and every other in old @classes {
      other.count != class.count
        and (other.heaviest < class.lightest or class.heaviest < other.lightest)
    })

  if class.lightest > class.heaviest { fail Clash.backwards }
  for other in @classes {
    if other.count == class.count { fail Clash.same_count(other.count) }
    if other.lightest <= class.heaviest and class.lightest <= other.heaviest {
      fail Clash.shares_weights_with(other.count)
    }
  }

  @classes.push(class)
}
