// One applicant's attempts at one course, and what the repeat rule makes of them.
part proofs/course, proofs/doubt

import big { Integer }
import ./conversion { Truth }
import ./mark { Mark }
import ./number { Number }
import ./precision { ReportedMark }
import ./range { Range }
import ./school { School }
import ./span { Side, Span }

pub type RepeatRule =
  | all  // Every attempt counts, each with its own credits.
  | first
  | latest
  | best  // The attempt with the most points counts, though we may not know which that is.

// Where the transcripts list an attempt. It's all that's kept of a pass or a withdrawal. A later
// attempt has a higher number, and `line` is where its row is.
pub data Listing { number: Int, line: Size, school: Frozen<School>? = none }

// A graded attempt.
pub data Attempt {
  listing: Listing,
  credits: Number,
  mark: Frozen<Mark>,
  is_unavailable: Bool = false,  // Whether its school has said that it has no more digits.
}

// The rule only sees `attempts`, which are the graded ones. There may be none.
pub type Course {
  pub readonly name: Text,
  pub readonly rule: RepeatRule,
  pub readonly attempts: List<Attempt>,
  pub readonly ungraded: List<Listing>,
}
  claim every i in 0..@attempts.size {
    every j in 0..i { @attempts[j].listing.number < @attempts[i].listing.number }
  }
  claim every i in 0..@ungraded.size {
    every j in 0..i { @ungraded[j].number != @ungraded[i].number }
  }
  claim every listing in @ungraded {
    every attempt in @attempts { attempt.listing.number != listing.number }
  }
  // Otherwise the credits would depend on which attempt turned out to be best.
  claim if @rule is :best {
    every attempt in @attempts { attempt.credits == @attempts[0].credits }
  }

pub type Clash = attempt_listed_twice(Int) | credits_differ

pub fn Course.new(take name: Text, rule: RepeatRule) -> Course {
  Course { name, rule, attempts: [], ungraded: [] }
}

// Attempts may be added in any order.
pub fn Course.add(edit self, take attempt: Attempt) {
  claim @rule == old @rule and @ungraded == old @ungraded
  claim if fails {
    @attempts == old @attempts
  } else {
    any at in 0..@attempts.size {
      @attempts[at] == old attempt and @attempts.without(at) == old @attempts
    }
  }

  @check_is_new(attempt.listing)
  if @attempts.is_empty() {
    @attempts = [attempt]  // Most courses are taken once, so this leaves no room for more.
    return
  }

  if @rule is :best and attempt.credits != @attempts[0].credits { fail Clash.credits_differ }
  at = @attempts.find_where(other => other.listing.number > attempt.listing.number)
    else @attempts.size
  @attempts.insert(at, attempt)
}

pub fn Course.add_ungraded(edit self, take listing: Listing) {
  claim @has_same_grades(old self) and @attempts == old @attempts
  claim fails == (old self).is_listed(old listing.number)
  claim @ungraded == if fails { old @ungraded } else { old @ungraded + [old listing] }

  @check_is_new(listing)
  @ungraded.push(listing)
}

fn Course.check_is_new(self, listing: Listing) {
  order = listing.number
  if @attempts.any(attempt => attempt.listing.number == order) or @is_ungraded(order) {
    fail Clash.attempt_listed_twice(order)
  }
}

pub fn Course.is_ungraded(self, order: Int) -> Bool {
  @ungraded.any(listing => listing.number == order)
}

// Whether the course's name alone tells a school which attempt is meant.
pub fn Course.has_only_first_graded(self) -> Bool {
  @attempts.size == 1 and @attempts[0].listing.number == 1
}

// Every attempt, graded or not, from the first to the latest.
pub fn Course.listings(self) -> List<Listing> {
  claim every order: Int {
    @is_listed(order) == any listing in result { listing.number == order }
  }

  claim every i in 0..result.size {
    every j in 0..i { result[j].number <= result[i].number }
  }

  var all = @attempts.map(attempt => attempt.listing)
  all.extend(@ungraded)
  all.sort_by_int(listing => listing.number)
  all
}

// Adds a second report of one attempt's mark. Fails with a `mark.Conflict` if they don't agree.
pub fn Course.refine(edit self, at: Size, later: ReportedMark) {
  require at < @attempts.size
  claim @is_as_precise_as(old self)
  claim match (some((old @attempts)[at].mark.refined(later)) catch _ { none }) {
    some(mark) => succeeds and @attempts[at].mark.value == mark
    none => fails and @attempts[at] == (old @attempts)[at]
  }

  claim @attempts.without(at) == (old @attempts).without(at)
  claim @attempts[at].is_unavailable == (old @attempts)[at].is_unavailable

  @attempts[at].mark = Frozen.of(@attempts[at].mark.refined(later))
}

pub fn Course.set_unavailable(edit self, at: Size) {
  require at < @attempts.size
  claim @is_as_precise_as(old self) and (old self).is_as_precise_as(self)
  claim @attempts[at].is_unavailable and @attempts.without(at) == (old @attempts).without(at)

  @attempts[at].is_unavailable = true
}

// The credits that count, in billionths.
pub fn Course.credits(self) -> Integer {
  claim result.value() == @counted_credits()

  if @attempts.is_empty() { return Integer.from_int(0) }
  match @rule {
    :all => number.sum(@attempts.map(attempt => attempt.credits))
    :first | :best => number.units(@attempts[0].credits)
    :latest => number.units(@attempts[@attempts.size - 1].credits)
  }
}

// The attempt that counts, if it has 0 credits and so would erase another's from the average.
pub fn Course.erasing_attempt(self) -> read Attempt? {
  claim (result is none) == @is_kept()

  counted = match @rule {
    :all | :best => return none
    :first => try @attempts.first()
    :latest => try @attempts.last()
  }

  if counted.credits == 0 and @attempts.any(other => other.credits > 0) { counted } else { none }
}

// What the course may add to the total of credits times ticks.
pub fn Course.weighted(self) -> Range {
  claim result.span() == @span()

  if @attempts.is_empty() { return range.point(Integer.from_int(0)) }
  parts = @attempts.map(attempt => attempt.weighted())
  prove range.spans_of(parts) == @spans()
  match @rule {
    :all => range.sum(parts)
    :first => parts[0]
    :latest => parts[parts.size - 1]
    :best => range.highest(parts)
  }
}

fn Attempt.weighted(self) -> Range { @mark.points.times(number.units(@credits)) }

// The numbers of the attempts whose missing digits could change what the course adds.
pub fn Course.attempts_in_doubt(self) -> List<Int> {
  claim result == @numbers_in_doubt()

  floor = @weighted().low.at
  var in_doubt = List<Int>()
  for at, attempt in @attempts {
    invariant in_doubt == @doubts_before(at)

    part = attempt.weighted()
    may_count = match @rule {
      :all => true
      :first => at == 0
      :latest => at == @attempts.size - 1
      :best => part.high.at.compare(floor) > 0
    }

    if may_count and not part.width().is_zero() { in_doubt.push(attempt.listing.number) }
  }

  in_doubt
}

// proofs/doubt shows that these are enough to ask about, and that each of them is needed.
pub spec fn Course.numbers_in_doubt(self) -> [Int] {
  claim every at, attempt in @attempts { result.has(attempt.listing.number) == @is_in_doubt(at) }
  claim every order in result {
    any attempt in @attempts { attempt.listing.number == order }
  }

  @doubts_before(@attempts.size)
}

spec fn Course.doubts_before(self, end: Int) -> [Int] {
  claim every at, attempt in @attempts {
    result.has(attempt.listing.number) == (at < end and @is_in_doubt(at))
  }

  claim every order in result {
    any attempt in @attempts { attempt.listing.number == order }
  }

  if end <= 0 { return [] }
  earlier = @doubts_before(end - 1)
  if @is_in_doubt(end - 1) { earlier + [@attempts[end - 1].listing.number] } else { earlier }
}

spec fn Course.is_in_doubt(self, at: Int) -> Bool {
  part = @spans().get(at) else return false
  part.width() > 0 and match @rule {
    :all => true
    :first => at == 0
    :latest => at == @attempts.size - 1
    :best => part.high > @span().low
  }
}

// Whether this attempt belongs on the request list, if its file is unresolved.
pub spec fn Course.is_to_ask(self, attempt: Attempt) -> Bool {
  @numbers_in_doubt().has(attempt.listing.number) and not attempt.is_unavailable
}

// No number is used twice, so this means that they're 1, 2, 3 and so on.
pub spec fn Course.has_every_attempt(self) -> Bool {
  every order: Int {
    if @is_listed(order) { order == 1 or (order > 1 and @is_listed(order - 1)) }
  }
}

pub spec fn Course.is_listed(self, order: Int) -> Bool {
  (any attempt in @attempts { attempt.listing.number == order })
    or any listing in @ungraded { listing.number == order }
}

pub spec fn Course.counted_credits(self) -> Int {
  if @attempts.size == 0 { return 0 }
  match @rule {
    :all => @attempts.sum(attempt => attempt.credits.units)
    :first | :best => @attempts[0].credits.units
    :latest => @attempts[@attempts.size - 1].credits.units
  }
}

// Whether the course has some weight in the average, if any graded attempt has credits.
pub spec fn Course.is_kept(self) -> Bool {
  @counted_credits() > 0 or every attempt in @attempts { attempt.credits.units == 0 }
}

// Whether these could be the true marks of the attempts. They're fractions over one `bottom`.
pub spec fn Course.allows(self, truths: [Truth], bottom: Int) -> Bool {
  truths.size == @attempts.size and every at, truth in truths {
    truth.mark.bottom == bottom and @attempts[at].mark.allows(truth)
  }
}

// What the policy directs when every mark is known: credits times ticks, over the same `bottom`.
pub spec fn Course.true_weighted(self, truths: [Truth]) -> Int {
  if @attempts.size == 0 { return 0 }
  earned = @earned(truths)
  match @rule {
    :all => earned.sum()
    :first => earned[0]
    :latest => earned[earned.size - 1]
    :best => span.greatest(earned)
  }
}

spec fn Course.earned(self, truths: [Truth]) -> [Int] {
  range_list(0, @attempts.size)
    .map(at => (truths.get(at)?.ticks else 0) * @attempts[at].credits.units)
}

// Whether this is the same course, with each mark known at least as precisely.
pub spec fn Course.is_as_precise_as(self, other: Course) -> Bool {
  @rule == other.rule
    and @ungraded == other.ungraded
    and @attempts.size == other.attempts.size
    and every at, attempt in @attempts {
      attempt.listing.number == other.attempts[at].listing.number
        and attempt.credits == other.attempts[at].credits
        and attempt.mark.is_as_precise_as(other.attempts[at].mark)
    }
}

// Whether the courses only differ in their ungraded attempts, and so in how the rest are numbered.
pub spec fn Course.has_same_grades(self, other: Course) -> Bool {
  @rule == other.rule and @attempts.size == other.attempts.size and every at, attempt in @attempts {
    attempt.credits == other.attempts[at].credits
      and attempt.mark.points == other.attempts[at].mark.points
  }
}

pub spec fn Course.span(self) -> Span {
  if @attempts.size == 0 { return span.point(0) }
  match @rule {
    :all => span.sum(@spans())
    :first => @spans()[0]
    :latest => @spans()[@attempts.size - 1]
    :best => span.highest(@spans())
  }
}

spec fn Course.spans(self) -> [Span] {
  @attempts.map(attempt => attempt.mark.points.span().times(attempt.credits.units))
}
