// Does ten million of each operation item by item, and ten million more in chains, where each
// answer feeds the next.

import forty { Float40 }
import random
import ./operands { Spread, count }
import ./stopwatch { mixed, time_passes }

// A chain of products starts again after this many, before it can overflow.
const run_length = 10

pub fn run(spread: Spread) {
  var rng = random.new(40)
  a = operands.numbers(edit rng, spread)
  b = operands.partners(edit rng, spread, a)
  c = operands.numbers(edit rng, spread)
  integers = List.filled_by(count, _ => rng.between(-1_000_000, 1_000_000))

  start = Clock.monotonic()
  item_by_item(a, b, c, integers)
  in_chains(a, b)
  Console.print("The arithmetic took {(Clock.monotonic() - start).float_seconds().to_fixed(2)} s.")
}

fn item_by_item(a: [Float40], b: [Float40], c: [Float40], integers: [Int]) {
  time_list("add", (edit out) => {
    for i in 0..count { out[i] = a[i].add(b[i]) }
  })

  time_list("sub", (edit out) => {
    for i in 0..count { out[i] = a[i].sub(b[i]) }
  })

  time_list("mul", (edit out) => {
    for i in 0..count { out[i] = a[i].mul(b[i]) }
  })

  time_list("div", (edit out) => {
    for i in 0..count { out[i] = a[i].div(b[i]) }
  })

  time_list("mul_add", (edit out) => {
    for i in 0..count { out[i] = a[i].mul_add(b[i], c[i]) }
  })

  time_list("sqrt", (edit out) => {
    for i in 0..count { out[i] = a[i].abs().sqrt() }
  })

  time_list("from_int", (edit out) => {
    for i in 0..count { out[i] = forty.from_int(integers[i]) }
  })

  time_sum("to_int", i => a[i].to_int() else 0)
  time_sum("round_to_int", i => a[i].round_to_int() else 0)
  time_sum("is_less", i => Int(a[i].is_less(b[i])))
  time_sum("compare", i => Int(a[i].compare(b[i])))
}

fn in_chains(a: [Float40], b: [Float40]) {
  time_chain("running sum", (total, i) => total.add(a[i]))
  time_chain("running difference", (total, i) => total.sub(b[i]))
  time_chain("dot product", (total, i) => a[i].mul_add(b[i], total))
  time_chain("running maximum", (most, i) => if most.is_less(a[i]) { a[i] } else { most })
  time_chain("root of a sum", (root, i) => root.add(a[i]).abs().sqrt())
  time_chain("sum through integers", (total, i) => forty.from_int(total.add(a[i]).to_int() else 0))
  time_runs("products", (product, _, i) => product.mul(a[i]))
  time_runs("quotients", (quotient, _, i) => quotient.div(a[i]))
  time_runs("polynomials", (total, start, i) => total.mul_add(b[start], a[i]))
}

fn time_sum(name: Str, term: fn(Int) -> Int) {
  time_total(name, pass => {
    var total = pass
    for i in 0..count { total = total +% term(i) }
    u64.wrap(total)
  })
}

fn time_chain(name: Str, step: fn(Float40, Int) -> Float40) {
  time_total(name, pass => {
    var answer = forty.from_int(pass)
    for i in 0..count { answer = step(answer, i) }
    answer.bits()
  })
}

// Times many short chains, each of which starts from 1. A step is told where its chain starts.
fn time_runs(name: Str, step: fn(Float40, Int, Int) -> Float40) {
  time_list(name, (edit out) => {
    for start in 0..count by run_length {
      var answer = forty.one
      for i in start..start + run_length { answer = step(answer, start, i) }
      out[start] = answer
    }
  })
}

fn time_list(name: Str, fill: fn(edit [Float40])) {
  var out = List.filled(count, forty.zero)
  times = time_passes(_ => fill(edit out))

  var checksum: u64 = 0
  for x in out { checksum = mixed(checksum, x.bits()) }
  stopwatch.report(name, count, times, checksum)
}

// A total starts from the number of its pass, or the compiler would work it out only once.
fn time_total(name: Str, total: fn(Int) -> u64) {
  var checksum: u64 = 0
  times = time_passes(pass => { checksum = mixed(checksum, total(pass)) })
  stopwatch.report(name, count, times, checksum)
}
