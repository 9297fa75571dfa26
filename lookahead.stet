// How many items ahead the hot loops ask for memory. These only affect speed.
//
// An item has to be asked for early enough to arrive in time, but not so early that it's pushed out
// of the cache, or lies past the end of a short run. That leaves a wide range. On the benchmark's
// crawl, halving or doubling all of these makes no difference that can be measured, but with 0 it
// takes about 9% more processor time.

// A round reads these lists in order, but jumps between short stretches of them, where the
// processor has little time to see the pattern. Each distance is about a kilobyte, in whole cache
// lines. A run's targets and weights use the distance of its sources.
pub const sources_ahead = 16 * sources_per_line
pub const totals_ahead = 12 * totals_per_line
pub const scores_ahead = 16 * totals_per_line

// Counting a link touches its nodes' entries, which can be anywhere in a large table. So this is
// enough links to keep a core's requests to memory all in use.
pub const links_ahead = 32

// How many items fill a cache line of 64 bytes. A score is the same size as a total.
pub const sources_per_line = 32
pub const totals_per_line = 8
