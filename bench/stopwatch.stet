// Times a piece of work many times over.

const passes = 100

// How long each pass takes. The work is told the number of its pass.
pub inline fn time_passes(work: fn(Int)) -> List<Duration> {
  var times = List<Duration>()
  for pass in 0..passes {
    start = Clock.monotonic()
    work(pass)
    times.push(Clock.monotonic() - start)
  }

  times
}

// Times a conversion of each item, and reports it.
pub fn time_each(name: Str, item_count: Int, convert: fn(Int) -> u64) {
  var checksum: u64 = 0
  times = time_passes(_ => {
    for i in 0..item_count { checksum = mixed(checksum, convert(i)) }
  })

  report(name, item_count, times, checksum)
}

// Prints the time for each item, on average and in the quickest pass, which a busy machine disturbs
// least. The checksum of the answers shows that two builds agree.
pub fn report(name: Str, item_count: Int, times: [Duration], checksum: u64) {
  nanoseconds = times.map(time => time.float_seconds() * 1e9 / F64(item_count))
  mean = nanoseconds.sum() / F64(times.size)
  best = nanoseconds.min() else panic("there's at least one pass")
  Console.print(
    "{name.pad_end(22)}{mean.to_fixed(2).pad_start(8)} ns, at best"
      + "{best.to_fixed(2).pad_start(8)}   {checksum.hex(16)}"
  )
}

pub fn mixed(checksum: u64, answer: u64) -> u64 {
  (checksum.rotate_left(5) ^ answer) *% 0x9e37_79b9
}
