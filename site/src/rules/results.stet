// The best result of each night, and the nights that those have opened.
import json { Json }
import ./night { NightNumber, night_count, quota }

// This is what the browser keeps. A night that has never been played to dawn has no best.
pub type Results { bests: List<Size?> } where bests.size == night_count
  // A best result never falls.
  claim every method {
    every number: NightNumber {
      if old @best(number) is some(was) { @best(number) is some(now) and now >= was }
    }
  }
  // So a night that's open is never locked again.
  claim every method {
    every number: NightNumber {
      if old @is_open(number) { @is_open(number) }
    }
  }

pub Results is Json { is_saved = true }

pub fn Results.new() -> Results {
  claim every number: NightNumber {
    result.best(number) is none and result.is_open(number) == (number == 1)
  }

  Results { bests: List.filled<Size?>(night_count, none) }
}

pub fn Results.best(self, number: NightNumber) -> Size? { @bests[number - 1] }

pub fn Results.is_won(self, number: NightNumber) -> Bool {
  @best(number) is some(best) and best >= quota(number)
}

pub fn Results.is_open(self, number: NightNumber) -> Bool { number == 1 or @is_won(number - 1) }

// What the card says at dawn.
pub data Outcome { number: NightNumber, delivered: Size, is_won: Bool, is_new_best: Bool }

pub fn Results.record(edit self, number: NightNumber, delivered: Size) -> Outcome {
  claim result.number == number and result.delivered == delivered
  claim result.is_won == (delivered >= quota(number))
  claim result.is_new_best == (@best(number) != old @best(number))
  claim @best(number) == max(old @best(number) else 0, delivered)
  claim every other: NightNumber { other == number or @best(other) == old @best(other) }

  // Winning a night opens the next, and nothing else opens any.
  claim every other: NightNumber {
    @is_open(other) == (old @is_open(other) or (result.is_won and other == number + 1))
  }

  is_new_best = delivered > (@best(number) else -1)
  if is_new_best { @bests[number - 1] = delivered }
  Outcome { number, delivered, is_won: delivered >= quota(number), is_new_best }
}

// Keeps the better of each night's two results, such as this tab's and another's.
pub fn Results.merge(edit self, other: Results) {
  claim every number: NightNumber {
    @best(number) == better(old @best(number), other.best(number))
  }

  for number in 1..=night_count {
    if other.best(number) is some(delivered) { _ = @record(number, delivered) }
  }
}

spec fn better(one: Size?, other: Size?) -> Size? {
  if one is none or (one is some(a) and other is some(b) and b > a) { other } else { one }
}
