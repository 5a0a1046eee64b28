// Adds up the searches of a range of lengths, and puts what they found into words.
import big { Integer }
import ./choices
import ./lengths { Lengths }
import ./outcome { Outcome, Steps }
import ./puzzle { Base, Digits, Length }

pub type Report {
  pub readonly base: Base,
  pub readonly lengths: Lengths,
  pub readonly bound: Length?,    // It's only worked out for lengths that have no last.
  pub readonly next_length: Int,  // The first length that hasn't been searched to its end.
  pub readonly steps: Steps = 0,
  pub readonly lengths_past_bound: ProofOnly<Int> = proof_only(0),  // They weren't searched.
  numbers: Int = 0,
  pub readonly listed: ProofOnly<List<Digits>> = proof_only([]),  // The numbers themselves.
  longest: Size = 0,  // How many digits the longest of them has.
  pub readonly choices_settled: Integer = Integer.from_int(0),
  choices_left: Integer = Integer.from_int(0),  // At `next_length`.
}
  claim (@bound is none) != (@lengths.last is none)
  claim 0 <= @lengths_past_bound <= @steps
  claim @numbers == @listed.size
  claim every number in @listed { number.size <= @longest }
  claim @longest == 0 or any number in @listed { number.size == @longest }

pub fn Report.new(base: Base, lengths: Lengths, bound: Length? = none) -> Report {
  proved require (bound is none) != (lengths.last is none)
  claim result.is_complete() == (bound is some(length) and lengths.first >= length)

  Report { base, lengths, bound, next_length: lengths.first }
}

// The last length that a complete list has to cover.
pub fn Report.last_length(self) -> Int {
  claim if @lengths.last is some(last) { result == last } else { @bound == result + 1 }

  if @bound is some(bound) { return bound - 1 }

  @lengths.last else panic("lengths with no last have a bound")
}

pub fn Report.is_complete(self) -> Bool { @next_length > @last_length() }

// Adds the search of `next_length`.
pub fn Report.add(edit self, outcome: Outcome) {
  claim @next_length == old @next_length + Int(outcome.is_complete())
  claim @listed == old @listed + outcome.numbers and @steps == old @steps + outcome.steps

  // What the search didn't reach isn't counted as settled.
  claim @choices_settled.value()
    == (old @choices_settled).value() + outcome.choices.value() - outcome.choices_left.value()

  if outcome.is_complete() { @next_length += 1 }
  @steps += outcome.steps
  @numbers += outcome.numbers.size
  @listed = proof_only(@listed + outcome.numbers)
  for number in outcome.numbers { @longest = max(@longest, number.size) }
  @choices_settled = @choices_settled.add(outcome.choices).sub(outcome.choices_left)
  @choices_left = outcome.choices_left
}

// Adds all the lengths that are left, once `next_length` is the bound or a later one. Each takes
// one step, which settles all of its choices, until the steps run out.
pub fn Report.add_past_bound(edit self, max_steps: Steps) {
  spec lengths = min((old self).last_length() + 1 - old @next_length, max_steps)
  require not @is_complete()
  claim @next_length == old @next_length + lengths and @steps == old @steps + lengths
  claim @lengths_past_bound == old @lengths_past_bound + lengths
  claim @choices_settled.value()
    == (old @choices_settled).value()
      + choices.ways_between(old @next_length, @next_length - 1, @base)
  claim @choices_left.value() == if @is_complete() { 0 } else { choices.ways(@next_length, @base) }

  steps = min(@last_length() + 1 - @next_length, max_steps)
  settled = choices.count_between(@next_length, @next_length + steps - 1, @base)
  @next_length += steps
  @steps += steps
  @lengths_past_bound = proof_only(@lengths_past_bound + steps)
  @choices_settled = @choices_settled.add(settled)
  @choices_left = if @is_complete() {
    Integer.from_int(0)
  } else {
    choices.count(@next_length, @base)
  }
}

pub fn Report.summary(self) -> Text {
  claim result.starts_with(if @is_complete() { "Complete" } else { "Stopped by the work limit" })

  // A stopped search doesn't call its longest number the longest.
  claim if @lengths.last is none {
    result.starts_with(
      "{@verdict()}\n{if @is_complete() { "Longest: " } else { "Longest so far: " }}"
    )
  }

  bound = @bound else return "{@verdict()}\n{@work()}\n{@saving()}"
  next = if @is_complete() {
    ""
  } else {
    "\nNext: search {@next_length}..all with a higher --limit."
  }

  "{@verdict()}\n{@extent(bound)}\n{@work()}\n{@saving()}{next}"
}

fn Report.verdict(self) -> Text {
  claim result.starts_with(if @is_complete() { "Complete" } else { "Stopped by the work limit" })

  found = "{@numbers.with_noun("number", "numbers")} of {in_words(@lengths)} in base {@base}"
  if @is_complete() {
    "Complete: {found}."
  } else {
    "Stopped by the work limit at length {@next_length}: {found} so far, and there may be more."
  }
}

fn in_words(lengths: Lengths) -> Text {
  first = lengths.first
  match lengths.last {
    none if first == 1 => "any length"
    none => "{first.with_commas()} or more digits"
    some(last) if last == first => last.with_noun("digit", "digits")
    some(last) => "{first.with_commas()} to {last.with_commas()} digits"
  }
}

// How far the numbers were found to go, and how far they could.
fn Report.extent(self, bound: Length) -> Text {
  heading = if @is_complete() { "Longest" } else { "Longest so far" }
  longest = if @longest == 0 { "none" } else { @longest.with_noun("digit", "digits") }
  "{heading}: {longest}.\nBound: from {bound.with_commas()} digits on, every sum is too small."
}

fn Report.work(self) -> Text {
  steps = counted(Integer.from_int(@steps), "step")
  left = if @is_complete() { "" } else { ", and left {with_commas(@choices_left)} at that length" }
  "Work: {steps} settled {counted(@choices_settled, "choice")} of digit counts{left}."
}

fn Report.saving(self) -> Text {
  saved = @choices_settled.sub_int(@steps)
  if saved.sign() <= 0 {
    return "Saved: nothing, against a step for each choice settled."
  }

  "Saved: {counted(saved, "step")} ({percent(saved, @choices_settled)}), "
    + "against a step for each choice settled."
}

// Rounds down, so that a search which did any work never seems to have saved all of it.
fn percent(part: Integer, whole: Integer) -> Text {
  division = part.mul_int(10_000).div_rem_floor(whole) else panic("a saving is part of something")
  hundredths = division.quotient.to_int() else panic("a part is no more than the whole")
  "{hundredths / 100}.{(hundredths % 100).zero_pad(2)}%"
}

fn counted(number: Integer, noun: Str) -> Text {
  "{with_commas(number)} {noun}{if number.to_int() == 1 { "" } else { "s" }}"
}

fn with_commas(number: Integer) -> Text { number.decimal().with_commas() }
