// Arithmetic on bytes, in the field GF(256). Adding and subtracting are both `^`.

part proofs/field

internal fn times(a: u8, b: u8) -> u8 {
  claim result == product(a, b)

  tables.products[256 * Int(b) + a]
}

internal fn divide(a: u8, b: u8) -> u8 {
  proved require b != 0
  claim product(result, b) == a

  proof dividing_is_undone(a, b)
  times(a, tables.inverses[b])
}

internal fn raise(a: u8, exponent: Int) -> u8 {
  proved require 0 <= exponent < 256
  claim result == power(a, exponent)

  tables.powers[256 * exponent + a]
}

internal spec fn product(a: u8, b: u8) -> u8 {
  opaque

  decreases b

  if b == 0 { return 0 }
  doubled(product(a, b >> 1)) ^ if b & 1 == 1 { a } else { 0 }
}

internal spec fn power(a: u8, exponent: Int) -> u8 {
  opaque
  if exponent <= 0 { 1 } else { product(power(a, exponent - 1), a) }
}

// Multiplies by x, modulo x^8 + x^4 + x^3 + x^2 + 1.
fn doubled(a: u8) -> u8 {
  (a <<% 1) ^ if a >= 0x80 { 0x1d } else { 0 }
}

// Every answer is worked out when the package is built.
const tables = Tables()

type Tables { products: List<u8>, powers: List<u8>, inverses: List<u8> }
  where products.size == 256 * 256 and powers.size == 256 * 256 and inverses.size == 256
  claim every i, entry in @products { entry == product(u8(i % 256), u8(i / 256)) }
  claim every i, entry in @powers { entry == power(u8(i % 256), i / 256) }
  claim every i, entry in @inverses { entry == inverse(u8(i)) }

fn Tables.new() -> Tables {
  var powers = List.filled(256, u8(1))
  for i in 256..256 * 256 { powers.push(long_multiply(powers[i - 256], u8(i % 256))) }

  Tables {
    products: List.filled_by(256 * 256, i => long_multiply(u8(i % 256), u8(i / 256))),
    powers,
    inverses: List.filled_by(256, i => inverse(u8(i))),
  }
}

fn long_multiply(a: u8, b: u8) -> u8 {
  claim result == product(a, b)

  var sum: u8 = 0
  for place in reverse 0..8 {
    invariant sum == product(a, u8(Int(b) >> place))

    sum = doubled(sum) ^ if (b >> place) & 1 == 1 { a } else { 0 }
  }

  sum
}

// The 255th power of any byte but zero is 1, so this returns the 254th.
fn inverse(a: u8) -> u8 {
  var square = a, total: u8 = 1
  for _ in 0..7 {
    square = long_multiply(square, square)
    total = long_multiply(total, square)
  }

  total
}
