// A slow model of a sale, written from the tickets. It counts in fractions of a dollar, and tries
// every set of choices to find the one that no investment or grant would change.
import big { Integer }
import ../story/story { Story, tell }

data Fraction { top: Integer, bottom: Integer }

fn ratio(top: Int, bottom: Int = 1) -> Fraction {
  Fraction { top: Integer.from_int(top), bottom: Integer.from_int(bottom) }
}

fn Fraction.plus(self, other: Fraction) -> Fraction {
  if other.top.is_zero() { return self }
  top = @top.mul(other.bottom).add(other.top.mul(@bottom))
  Fraction { top, bottom: @bottom.mul(other.bottom) }
}

fn Fraction.minus(self, other: Fraction) -> Fraction { @plus(other.times(ratio(-1))) }

fn Fraction.times(self, other: Fraction) -> Fraction {
  Fraction { top: @top.mul(other.top), bottom: @bottom.mul(other.bottom) }
}

fn Fraction.over(self, other: Fraction) -> Fraction {
  @times(Fraction { top: other.bottom, bottom: other.top })
}

fn Fraction.exceeds(self, other: Fraction) -> Bool { @minus(other).top.sign() > 0 }

fn Fraction.floor(self) -> Int {
  @top.div_rem_floor(@bottom)?.quotient.to_int() else panic("the model's figures are small")
}

fn Fraction.cents(self) -> Int { @times(ratio(100)).floor() }

fn total(parts: [Fraction]) -> Fraction {
  var sum = ratio(0)
  for part in parts { sum = sum.plus(part) }

  sum
}

// The figures are few and small, so that choices and fractions often tie.
type Name = maya | ana | raj | fund
type Small = Int where 1 <= it <= 6
type Quarters = Int where 0 <= it <= 12
type Tenths = Int where 0 <= it <= 7
data Terms { quarters: Quarters, is_senior: Bool, is_participating: Bool }

type Step =
  | shares(Name, Small)
  | options(Name)
  | priced_options(Name, Small)
  | early(Name, Small, Small?, Tenths)
  | round(Name, Small, Small, Terms?)

data Line {
  line: Int,
  name: Text,
  shares: Int,
  preference: Fraction,
  extra: Fraction = ratio(0),
  rank: Int,
  is_participating: Bool = false,
}

data Early { line: Int, name: Text, money: Int, cap: Int?, off: Int }

data Priced { line: Int, name: Text, options: Int, price: Fraction }

data Model {
  text: Text = "maya has 60 shares\nPool has 9 shares",
  plain_shares: Map<Text, Int> = Map.of(["maya"], name => (Text(name), 60)),
  lines: List<Line> = [],
  waiting: List<Early> = [],
  grants: List<Priced> = [],
  rank: Int = 0,
}

fn Step.text(self) -> Text {
  match self {
    :shares(who, count) => "{who.name} gets {10 * count} shares"
    :options(who) => "{who.name} gets 3 options"
    :priced_options(who, price) =>
      "{who.name} gets 3 options at ${price * price / 4}.{25 * (price * price % 4)}"
    :early(who, money, cap, off) => "{who.name} invests ${10 * money} at {cap.map(it => "${70 * it} cap or ") else ""}{10 * off}% discount"
    :round(who, money, pre, terms) => "Round at ${200 * pre} pre\n  {who.name} invests ${20 * money}\n  {terms.map(it => it.text()) else ""}"
  }
}

fn Terms.text(self) -> Text {
  senior = if @is_senior { "senior" } else { "" }
  participating = if @is_participating { "participating" } else { "" }
  "{@quarters / 4}.{25 * (@quarters % 4)}x {senior} {participating} preference"
}

// Only the shares that each line bought come from the program. A step that it refuses is skipped.
fn Model.take_step(edit self, step: Step) {
  (line, text) = (@text.split('\n').list().size, "{@text}\n{step.text()}")
  story = tell(text)
  if not story.problems.is_empty() { return }
  @text = text
  match step {
    :shares(who, count) => @plain_shares.get_or_insert(who.name, 0) += 10 * count
    :options(who) => @plain_shares.get_or_insert(who.name, 0) += 3
    :priced_options(who, price) => {
      _ = @plain_shares.get_or_insert(who.name, 0)
      @grants.push(Priced {
        line,
        name: who.name,
        options: 3,
        price: ratio(price * price, bottom: 4),
      })
    }
    :early(who, money, cap, off) => {
      _ = @plain_shares.get_or_insert(who.name, 0)
      @waiting.push(Early {
        line,
        name: who.name,
        money: 10 * money,
        cap: cap.map(it => 70 * it),
        off,
      })
    }
    :round(who, money, _, given) => {
      _ = @plain_shares.get_or_insert(who.name, 0)
      terms = given else Terms { quarters: 4, is_senior: false, is_participating: false }
      if terms.is_senior { @rank += 1 }
      new_money = Early { line: line + 1, name: who.name, money: 20 * money, cap: none, off: 0 }
      for it in @waiting + [new_money] {
        @lines.push(Line {
          line: it.line,
          name: it.name,
          shares: bought_on(story, it.line),
          preference: ratio(it.money * terms.quarters, bottom: 4),
          rank: @rank,
          is_participating: terms.is_participating,
        })
      }

      @waiting.clear()
    }
  }
}

fn bought_on(story: Story, line: Int) -> Int {
  issues = story.scenes.flat_map(scene => scene.outcome.issuance.issues)
  issues.sum(issue => if issue.line == line { issue.shares } else { 0 })
}

fn Early.promised(self) -> Fraction {
  if @cap is some(cap) { ratio(@money, bottom: cap) } else { ratio(0) }
}

fn Model.investments(self) -> List<Line> {
  held = @plain_shares.values().sum() + @lines.sum(it => it.shares) + @grants.sum(it => it.options)
  all = ratio(held).over(ratio(1).minus(total(@waiting.map(it => it.promised()))))
  @lines + @waiting.map(it => Line {
    line: it.line,
    name: it.name,
    shares: it.promised().times(all).floor(),
    preference: ratio(it.money),
    extra: ratio(10 * it.money, bottom: 10 - it.off).minus(ratio(it.money)),
    rank: @rank,
  })
}

data Division { paid: List<Fraction>, granted: List<Fraction>, per_share: Fraction }

// Bit `i` of `converting` says that line `i` gives up its preference.
fn Model.divide(self, lines: [Line], converting: Int, price: Fraction) -> Division {
  converts = List.filled_by(lines.size, i => (converting >> i) & 1 == 1)
  var paid = lines.map(_ => ratio(0)), left = price
  for rank in reverse -1..=@rank {
    due = List.filled_by(lines.size, i => if converts[i] {
      ratio(0)
    } else if rank == -1 {
      lines[i].extra
    } else if rank == lines[i].rank {
      lines[i].preference
    } else {
      ratio(0)
    })

    is_short = total(due).exceeds(left)
    portion = if is_short { left.over(total(due)) } else { ratio(1) }
    for i in 0..lines.size { paid[i] = paid[i].plus(due[i].times(portion)) }

    left = if is_short { ratio(0) } else { left.minus(total(due)) }
  }

  shares = List.filled_by(lines.size, i => if converts[i] or lines[i].is_participating {
    lines[i].shares
  } else {
    0
  })

  (per_share, granted) = @exercise(left, shares.sum() + @plain_shares.values().sum())
  for i in 0..lines.size { paid[i] = paid[i].plus(per_share.times(ratio(shares[i]))) }

  Division { paid, granted, per_share }
}

// What a share and each grant get of the money that's `left`, if just the grants that gain by it
// are exercised. Bit `i` of `exercising` says that grant `i` is.
fn Model.exercise(self, left: Fraction, shares: Int) -> (Fraction, List<Fraction>) {
  for exercising in 0..(1 << @grants.size) {
    options = List.filled_by(@grants.size, i => ((exercising >> i) & 1) * @grants[i].options)
    costs = List.filled_by(@grants.size, i => @grants[i].price.times(ratio(options[i])))
    per_share = left.plus(total(costs)).over(ratio(shares + options.sum()))
    if @grants.map(it => per_share.exceeds(it.price)) == options.map(it => it > 0) {
      granted = List.filled_by(costs.size, i => per_share.times(ratio(options[i])).minus(costs[i]))
      return (per_share, granted)
    }
  }

  panic("some set of grants should be stable")
}

fn Model.in_cents(self, lines: [Line], division: Division, price: Int) -> List<Text> {
  exact = @plain_shares.map((name, shares) => {
    own = List.filled_by(lines.size, i => if lines[i].name == name {
      division.paid[i]
    } else {
      ratio(0)
    })

    granted = List.filled_by(@grants.size, i => if @grants[i].name == name {
      division.granted[i]
    } else {
      ratio(0)
    })

    total(own + granted).plus(division.per_share.times(ratio(shares))).times(ratio(100))
  })

  var cents = exact.map(it => it.floor())
  while cents.sum() < price {
    var best = 0
    for i in 1..cents.size {
      if exact[i].minus(ratio(cents[i])).exceeds(exact[best].minus(ratio(cents[best]))) { best = i }
    }

    cents[best] += 1
  }

  List.filled_by(cents.size, i => "{@plain_shares.keys()[i]} {cents[i]}")
}

type Dollars = Int where 1 <= it <= 1_500

test "a sale agrees with a model that tries every set of choices" (
  steps: [Step; 4],
  dollars: Dollars,
  is_in_cents: Bool,
) {
  set_time_limit(120s)
  compare(steps, if is_in_cents { 7 * dollars } else { 100 * dollars })
}

test "so does a sale in which several grants and investments all have a choice" (
  prices: [Small; 3],
  round: (Small, Small, Terms?),
  early: (Small, Small?, Tenths),
  dollars: Dollars,
) {
  set_time_limit(120s)
  steps: List<Step> = [
    :priced_options(:ana, prices[0]),
    :priced_options(:maya, prices[1]),
    :round(:fund, round.0, round.1, round.2),
    :priced_options(:ana, prices[2]),
    :early(:raj, early.0, early.1, early.2),
  ]
  compare(steps, 40 * dollars)
}

fn compare(steps: [Step], price: Int) {
  var model = Model {}
  for step in steps { model.take_step(step) }

  lines = model.investments()
  divisions =
    List.filled_by(1 << lines.size, it => model.divide(lines, it, ratio(price, bottom: 100)))
  var stable = List<Int>()
  for converting in 0..divisions.size {
    gains = List.filled_by(lines.size, i => {
      (with_it, without) = (divisions[converting | (1 << i)], divisions[converting & ~(1 << i)])
      if with_it.paid[i].exceeds(without.paid[i]) and not lines[i].is_participating {
        1 << i
      } else {
        0
      }
    })

    if gains.sum() == converting { stable.push(converting) }
  }

  [chosen] = stable else panic("just one set of choices should be stable")
  story = tell("{model.text}\nSell for ${price / 100}.{(price % 100).zero_pad(2)}")
  proceeds = story.scenes.last()?.outcome.proceeds else panic("the sale should be told")
  expect proceeds.payouts.map(it => "{it.holder} {it.cents}")
    == model.in_cents(lines, divisions[chosen], price)
  expect proceeds.per_share() == divisions[chosen].per_share.times(ratio(1_000_000)).floor()
  expect proceeds.preferences_in_cents()
    == total(lines.map(it => it.preference.plus(it.extra))).cents()

  exercises = proceeds.exercises()
  expect exercises.map(it => it.line) == model.grants.map(it => it.line)
  for i, it in model.grants {
    expect exercises[i].cost == it.price.times(ratio(it.options * 1_000_000)).floor()
    expect exercises[i].cents == divisions[chosen].granted[i].cents()
    expect exercises[i].is_exercised == divisions[chosen].per_share.exceeds(it.price)
  }

  decisions = proceeds.decisions()
  expect decisions.map(it => it.line) == lines.map(it => it.line)
  for i, it in lines {
    expect decisions[i].preference == it.preference.plus(it.extra).cents()
    if it.is_participating {
      expect decisions[i].takes == :both
      expect decisions[i].by_shares == divisions[chosen].per_share.times(ratio(it.shares)).cents()
    } else {
      expect (decisions[i].takes == :shares) == ((chosen >> i) & 1 == 1)
      expect decisions[i].by_shares == divisions[chosen | (1 << i)].paid[i].cents()
    }
  }
}
