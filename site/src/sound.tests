test "each ladleful of froth sounds higher than the last" {
  for size in 1..16 {
    expect tones(:frothed(size + 1))[0].from > tones(:frothed(size))[0].from
  }
}

// A browser throws if a pitch or a volume is asked to slide to or from zero.
test "every tone can be played" (size: u8) {
  for news in [
    News.frothed(size % 17),
    :poured(size % 17),
    :landed(:bowl(:cat), size % 19),
    :rattled,
    :blew_off,
  ] {
    for tone in tones(news) {
      expect 20.0 < tone.from < 20_000.0 and 20.0 < tone.to < 20_000.0 and tone.volume > 0.0
    }
  }
}
