// The size classes of avocados. Each is named for how many fill a 4 kg carton.

pub type Grams = u16

pub table SizeClass | count: Int {
  size_12           | 12
  size_14           | 14
  size_16           | 16
  size_18           | 18
  size_20           | 20
  size_24           | 24
}

pub table class_of(grams: Grams) -> SizeClass {
  0..=184   => :size_24
  185..=204 => :size_20
  205..=229 => :size_18
  230..=259 => :size_16
  260..=299 => :size_14
  else      => :size_12
}

test class_of {
  0      => :size_24
  184    => :size_24
  185    => :size_20
  204    => :size_20
  205    => :size_18
  229    => :size_18
  230    => :size_16
  259    => :size_16
  260    => :size_14
  299    => :size_14
  300    => :size_12
  65_535 => :size_12
}
