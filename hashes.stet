// A number's hash, and the home that it picks.
//
// No two numbers have the same hash, so a table stores hashes in place of numbers. An entry's home
// gives away the top of its hash, and a large table only has to store the low half.

part proofs/hashes

pub type Hash = u32

// With this many homes, the hashes that share one all differ in their low halves.
pub const homes_for_half = 1 << 16

const first_factor: u32 = 0x21f0_aaad
const second_factor: u32 = 0x735a_2d97

// Mixes the number twice, since one multiplication crowds numbers that go up in many steps. Two
// still crowd a few, such as 65,535, which the first fold turns into a constant low half.
pub fn of(number: u32) -> Hash { fold(fold(number) *% first_factor) *% second_factor }

// The number that has this hash.
pub fn number_of(hash: Hash) -> u32 { fold(fold(hash *% second_inverse) *% first_inverse) }

// Scales the hash to any count of homes, without a division.
pub fn home(hash: Hash, homes: Int) -> Size {
  require 1 <= homes <= 1 << 32
  claim result < homes

  Size((u64(hash) * u64(homes)) >> 32)
}

pub fn low_half(hash: Hash) -> u16 { u16.wrap(hash) }

pub fn high_half(hash: Hash) -> u16 { u16(hash >> 16) }

pub fn from_halves(high: u16, low: u16) -> Hash { (u32(high) << 16) | u32(low) }

// How many hashes there are for each home, rounded down to a multiple of 2^-32.
pub data Span { whole: u32, fraction: u32 }

pub fn span(homes: Int) -> Span {
  require homes_for_half <= homes <= 1 << 32

  Span { whole: u32((1 << 32) / homes), fraction: u32((u64((1 << 32) % homes) << 32) / u64(homes)) }
}

// The hash that has this home and this low half. It counts on from `home * span`, which is the
// home's first hash or just before it, and less than 2^16 before its last.
//
// The sums wrap so that they need no checks. They don't for a real entry.
pub inline fn from_home(home: u32, span: Span, low: u16) -> Hash {
  first = home *% span.whole +% u32((u64(home) * u64(span.fraction) + 0xffff_ffff) >> 32)
  first +% ((u32(low) -% first) & 0xffff)
}

// Folding twice gives the same bits back.
fn fold(bits: u32) -> u32 { bits ^ (bits >> 16) }

const first_inverse = inverse(first_factor)
const second_inverse = inverse(second_factor)

// Returns what undoes a wrapping multiplication by an odd number. The number itself is right in its
// three low bits, and each of Newton's steps doubles that.
fn inverse(odd: u32) -> u32 {
  var guess = odd
  for _ in 0..4 { guess = guess *% (2 -% odd *% guess) }
  guess
}
