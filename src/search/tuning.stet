// The figures that steer the search. None can change an answer, but each can change how long it
// takes.
//
// Take each as an estimate, since none is known to be the best. They were halved and doubled one at
// a time, as far as their ranges allow, and timed on the heaps of bench/tuning.stet. "Measured"
// names the heaps whose time changed, as a multiple of what it is now. For the other figures, no
// time changed by more than about a quarter, and that much can be noise.
//
// Those heaps are small. Before you keep a change, also run the scripts in test/ and slow/.

// The first way of searching counts in tries. A try lays a scrap at one start, to see if it fits.
internal type Tries = Int where -(1 << 61) <= it <= 1 << 61

// A sieve counts its work in looks at a window, which are far quicker.
internal type Looks = Int where -(1 << 61) <= it <= 1 << 61

// Trying each start

// The index begins with credit for one try for this many bits of the stream, since it's quicker to
// make those than to build a sieve.
internal const stream_bits_per_credit = 64

// A lookup takes about as long as this many tries, so a scrap that needs none earns them back.
// Measured: doubled, gappy takes 1.35.
internal const tries_per_lookup = 32

// A try counts once more for each time that the scrap has this many bits.
internal const scrap_bits_per_try = 1024

// How many of a block's fences are read, to see whether an offset suits a scrap.
internal const fences_to_read = 16

// Planning a lookup

// A shorter scrap is looked up from its start, so that the same forks suit all of its size.
internal const long_scrap = 512

// The sizes of step for a scrap whose fences say little. Each size that's used needs a sieve.
// Measured: with `short_step` halved, mixed takes 1.4 and erased 0.75. Doubled, short takes 1.6.
// With `middle_step` halved, long takes 0.75 and erased 0.8. Doubled, sectors takes 1.4.
internal const short_step = 16
internal const middle_step = 64
internal const long_step = 256

// A slide takes about one look for this many bits of the stream.
internal const stream_bits_per_look = 32

// Trying each start, if the fences say little, takes about this many looks for each bit.
internal const looks_per_stream_bit = 32

// A try takes about this many looks, and one more for each time that the scrap has this many bits.
internal const looks_per_try = 8
internal const scrap_bits_per_look = 256

// What a lookup by rows may spend, however few starts there are to try.
internal const least_patience = 1000

// The census samples a word for this many bits of the stream, or for more in a very long one.
internal const census_gap = 1024

// A word that's in the census no more often than this is rare enough.
// Measured: if every word counts as rare, erased takes 6 and sparse 1.6.
internal const rare_count = 8

// A longer scrap is first compared where its last try failed.
internal const longest_plain_try = 256

// Growing a sieve

// A visit that takes no more looks than this, besides its own try, isn't charged to its leaf.
// Measured: halved, tiny takes 1.35. Doubled, it takes 0.75.
internal const little_work = 32

// Dividing a leaf takes about this many looks, and this many more for each of its anchors.
internal const looks_per_division = 1000
internal const looks_per_divided_anchor = 2

// If no fork helps a leaf, the next attempt waits this many times as long as the first.
internal const retry_delay = 15

// A sieve is replaced once it has done this many looks for each of its anchors.
// Measured: at two to ten times this, gappy takes 1.3.
internal const life_per_anchor = 100

// Choosing a fork

// How many anchors a fork aims to leave in a group.
internal const group_size = 16

// A fork has up to about this many groups. It has few if only some lookups have its bits, since the
// others must visit them all.
internal const most_groups = 2048
internal const few_groups = 8

// A fork is judged by a sample of the leaf. That's the least, and one more for so many anchors.
internal const least_sample = 32
internal const most_sample = 256
internal const anchors_per_sample = 32

// These are in eighths. Anchors that look like the scrap are set apart if they're more of the leaf
// than this.
internal const lookalike_eighths = 4

// Each of the other strategies has to spare the scrap more of the sample than this.
internal const known_bits_eighths = 4
internal const common_bits_eighths = 1
internal const own_bits_eighths = 6

// A stretch of common bits that spares more than this is good enough to try no narrower one.
internal const ample_eighths = 2

// The widths of stretch to try, and how many bits apart the wider ones begin.
internal const stretch_widths = [32, 24, 16, 8, 4, 2, 1]
internal const stretch_stride = 4

// What a spared window scores. Moving a leaf's windows reads the board again, so it scores less.
internal const score_in_place = 4
internal const score_if_moved = 3

// Fetching memory ahead of time

// The index gets ready for this many scraps at a time.
pub const prefetched_scraps = 32

// A scrap with this many phases has enough lookups of its own to fetch their memory together.
// Measured: doubled, short takes 1.3.
internal const many_phases = 16

// Nothing is fetched for a scrap of fewer steps, which is nearly always found twice at once.
internal const least_prefetched_steps = 3

// How many levels of the tree are fetched, and how much of a leaf's entries and a fork's keys.
// Measured: with no levels at all, short takes 1.35.
internal const prefetched_levels = 5
internal const prefetched_entries = 40
internal const prefetched_keys = 128

// How many of a leaf's entries are scanned for the first that will be tried.
internal const scanned_entries = 64
