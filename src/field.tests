import ./model

test "every product and quotient is the model's" {
  for a in 0..256 {
    for b in 0..256 {
      expect times(u8(a), u8(b)) == model.times(u8(a), u8(b))
      if b != 0 { expect model.times(divide(u8(a), u8(b)), u8(b)) == a }
    }
  }
}

// QR codes use the same field, and their standard lists these powers of two.
test raise {
  2, 0   => 1
  2, 8   => 29
  2, 25  => 3
  2, 254 => 142
  2, 255 => 1
}
