fn standard_count(grams: Grams) -> Count? { standard.class_of(grams)?.count }

test standard_count {
  1      => 24
  184    => 24
  185    => 20
  204    => 20
  205    => 18
  229    => 18
  230    => 16
  259    => 16
  260    => 14
  299    => 14
  300    => 12
  65_535 => 12
}
