// The laws of the field.

part of field

proof fn doubling_distributes(a: u8, b: u8) {
  claim doubled(a ^ b) == doubled(a) ^ doubled(b) by bits
}

internal proof fn product_distributes(a: u8, b: u8, c: u8) {
  decreases c
  claim product(a ^ b, c) == product(a, c) ^ product(b, c)

  if c == 0 { return }
  product_distributes(a, b, c >> 1)
}

internal proof fn zero_and_one(a: u8) {
  decreases a
  claim product(0, a) == 0 and product(a, 0) == 0
  claim product(1, a) == a and product(a, 1) == a

  if a != 0 { zero_and_one(a >> 1) }
}

proof fn doubling_comes_out(a: u8, b: u8) {
  decreases b
  claim product(doubled(a), b) == doubled(product(a, b))

  if b == 0 { return }
  doubling_comes_out(a, b >> 1)
  doubling_distributes(doubled(product(a, b >> 1)), a)
}

internal proof fn factors_swap(a: u8, b: u8, c: u8) {
  decreases b
  claim product(product(a, b), c) == product(product(a, c), b)

  if b == 0 { return }
  factors_swap(a, b >> 1, c)
  doubling_comes_out(product(a, b >> 1), c)
  product_distributes(doubled(product(a, b >> 1)), a, c)
}

proof fn product_commutes(a: u8, b: u8) {
  claim product(a, b) == product(b, a)

  zero_and_one(a)
  zero_and_one(b)
  factors_swap(1, a, b)
}

internal proof fn factors_group(a: u8, b: u8, c: u8) {
  claim product(product(a, b), c) == product(a, product(b, c))

  product_commutes(a, b)
  factors_swap(b, a, c)
}

internal proof fn factor_distributes(a: u8, b: u8, c: u8) {
  claim product(a, b ^ c) == product(a, b) ^ product(a, c)

  product_distributes(b, c, a)
  product_commutes(a, b)
}

proof fn inverse_is_right(a: u8) {
  require a != 0
  claim long_multiply(inverse(a), a) == 1 by bits
}

proof fn dividing_is_undone(a: u8, b: u8) {
  require b != 0
  claim product(product(a, inverse(b)), b) == a

  inverse_is_right(b)
  zero_and_one(a)
  zero_and_one(inverse(b))
  factors_swap(1, a, inverse(b))
  factors_swap(inverse(b), a, b)
}

internal proof fn only_zero_gives_zero(a: u8, b: u8) {
  claim (product(a, b) == 0) == (a == 0 or b == 0)

  if b == 0 { return }
  zero_and_one(inverse(b))
  dividing_is_undone(a, b)
  factors_swap(a, b, inverse(b))
}
