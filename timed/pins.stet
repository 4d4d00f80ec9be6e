// Plans playlists that have thousands of artists, plenty of room and some pinned songs. With the
// argument "large", it plans ones that take up to half a minute and 4 GB each.

import random
import spacing { Limit, Options, Range, Traits, arrange_within }
import ../tests/samples { drift }

// Every sixth song is loud.
data Playlist { size: Size, artists: Size, pins: List<Range> }

// Pins `count` loud songs in a row, from `song` on, `gap` places apart.
fn pins(count: Size, song: Size, first: Size, gap: Size) -> List<Range> {
  List.filled_by(count, at => {
    Range { item: song + 6 * at, earliest: first + gap * at, latest: first + gap * at }
  })
}

fn check(playlist: Playlist, options: Options) {
  Playlist { size, artists, pins: ranges } = playlist
  songs = List<Traits>.filled_by(size, song => {
    if song % 6 == 0 { ["a{song % artists}", "loud"] } else { ["a{song % artists}"] }
  })

  limits = List.filled_by(artists, artist => Limit { name: "a{artist}", at_most: 1, in_any: 10 })
    + [Limit { name: "loud", at_most: 1, in_any: 2 }]

  start = Clock.monotonic()
  plan = arrange_within(songs, limits, ranges, [], options)
  (taken, loud_drift) = (Clock.monotonic() - start, drift(plan.order, songs, "loud"))
  Console.print("{size} songs by {artists} artists, with {ranges.size} pins:")
  Console.print("  {plan.violations.size} violations, a drift of {loud_drift}, in {taken.ms()} ms")

  if ranges.any(pin => plan.order[pin.earliest] != pin.item) { panic("a pin isn't kept") }
  if not plan.violations.is_empty() { panic("it didn't find an order that fits") }
  if options.spread_evenly and loud_drift > 3.0 { panic("loud drifts too far") }
}

// The pins are far enough apart for their own limits, and may be anywhere.
fn drawn(count: Size, edit rng: random.Rng) -> Playlist {
  (size, gap) = (15_000 + rng.below(5_000), 11 + 2 * rng.below(5))
  first = rng.below(size / 3 - count * gap / 2) + rng.below(2) * size / 3
  Playlist { size, artists: 10_001 + 6 * rng.below(300), pins: pins(count, 0, first, gap) }
}

fn main() {
  evenly = Options { spread_evenly: true }
  if Env.args().any(arg => arg == "large") {
    check(Playlist { size: 40_000, artists: 25_000, pins: pins(10, 6, 1_001, 1_001) }, Options {})
    check(Playlist { size: 40_000, artists: 25_000, pins: pins(10, 0, 20_000, 1_000) }, evenly)
    return
  }

  var rng = random.new(0)
  for count in [100, 300, 500] { check(drawn(count, edit rng), Options {}) }
  check(drawn(10, edit rng), evenly)

  // Like the large ones, these have too few steps for smoothing.
  for gap in [97, 150, 200, 251] {
    playlist = Playlist { size: 10_000, artists: 6_250, pins: pins(10, 0, 5_000, gap) }
    check(playlist, Options { ..evenly, max_steps: 4 * 10_000 * 6_251 })
  }
}
