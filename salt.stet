// Works out a store's salt from its first block, by running that block's CRC backward.
//
// A CRC's register is a polynomial, whose top bit stands for 1 and whose bottom bit for x^31. Each
// bit of a block multiplies the salt's part of the register by x, so dividing by x undoes that.

part of blocks

const crc32c_polynomial: u32 = 0x82f6_3b78
const inverse_of_x: u32 = (crc32c_polynomial <<% 1) | 1

// Returns the one salt with which this block's checksum is right. Any bytes have one, so it's only
// known to be a store's once it has been compared with the objects' digest.
pub fn salt_of(first_block: [u8]) -> u32 {
  require first_block.size >= checksum_size
  claim terminates

  body = first_block[checksum_size..]
  var salt = first_block.load_le32(0) ^ crc.crc32c(0, body)
  var bits = 8 * body.size, power = inverse_of_x
  while bits > 0 {
    if bits % 2 == 1 { salt = multiply(salt, power) }
    power = multiply(power, power)
    bits /= 2
  }

  salt
}

// Multiplies two registers, modulo the CRC's polynomial.
fn multiply(a: u32, b: u32) -> u32 {
  var product: u32 = 0, term = b
  for bit in reverse 0..32 {
    product ^= term * ((a >> bit) & 1)
    term = (term >> 1) ^ (crc32c_polynomial * (term & 1))
  }

  product
}
