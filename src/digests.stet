// The hashes that archives and old download pages use. SHA-1 and MD5 can be made to collide, but
// nobody can yet make a file to match a hash that someone else recorded, and that's all we rely on.
import sha256

pub table Algorithm | title: Str | size: Int {
  md5               | "MD5"      | 16
  sha1              | "SHA-1"    | 20
  sha256            | "SHA-256"  | 32
}

pub fn Algorithm.digest(self, message: [u8]) -> List<u8> {
  match self {
    :md5 => md5(message)
    :sha1 => sha1(message)
    :sha256 => copy sha256.sha256(message)[..]
  }
}

// Pads the message, ending with its `length` in bits, and passes it on 64 bytes at a time.
fn each_block(message: [u8], length: [u8; 8], absorb: fn([u8])) {
  whole = message.size - message.size % 64
  for block in message[..whole].chunks(64) { absorb(block) }

  var tail = copy message[whole..]
  tail.push(0x80)
  while tail.size % 64 != 56 { tail.push(0) }
  tail.extend(length)
  for block in tail.chunks(64) { absorb(block) }
}

// As in RFC 3174.
fn sha1(message: [u8]) -> List<u8> {
  var state: [u32; 5] = [0x67452301, 0xefcdab89, 0x98badcfe, 0x10325476, 0xc3d2e1f0]
  each_block(message, u64(message.size * 8).be_bytes(), block => {
    var words: [u32; 80] = [0; 80]
    for i in 0..16 { words[i] = block.load_be32(4 * i) }
    for i in 16..80 {
      words[i] = (words[i - 3] ^ words[i - 8] ^ words[i - 14] ^ words[i - 16]).rotate_left(1)
    }

    var working = state
    for i, word in words {
      [a, b, c, d, e] = working
      mixed = match i / 20 {
        0 => ((b & c) | (~b & d)) +% 0x5a827999
        1 => (b ^ c ^ d) +% 0x6ed9eba1
        2 => ((b & c) | (b & d) | (c & d)) +% 0x8f1bbcdc
        else => (b ^ c ^ d) +% 0xca62c1d6
      }

      working = [a.rotate_left(5) +% mixed +% e +% word, a, b.rotate_left(30), c, d]
    }

    for i in 0..5 { state[i] = state[i] +% working[i] }
  })

  state.flat_map(word => copy word.be_bytes()[..])
}

const md5_shifts = [[7, 12, 17, 22], [5, 9, 14, 20], [4, 11, 16, 23], [6, 10, 15, 21]]

const md5_sines: List<u32> = List.filled_by(64, i => {
  u32((F64(i + 1).sin().abs() * 4294967296.0).floor().to_int() else panic("a sine is finite"))
})

// As in RFC 1321.
fn md5(message: [u8]) -> List<u8> {
  var state: [u32; 4] = [0x67452301, 0xefcdab89, 0x98badcfe, 0x10325476]
  each_block(message, u64(message.size * 8).le_bytes(), block => {
    var working = state
    for i, sine in md5_sines {
      [a, b, c, d] = working
      (mixed, word) = match i / 16 {
        0 => ((b & c) | (~b & d), i)
        1 => ((d & b) | (~d & c), 5 * i + 1)
        2 => (b ^ c ^ d, 3 * i + 5)
        else => (c ^ (b | ~d), 7 * i)
      }

      sum = a +% mixed +% sine +% block.load_le32(word % 16 * 4)
      working = [d, b +% sum.rotate_left(md5_shifts[i / 16][i % 4]), b, c]
    }

    for i in 0..4 { state[i] = state[i] +% working[i] }
  })

  state.flat_map(word => copy word.le_bytes()[..])
}
