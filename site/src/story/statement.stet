// The grammar of one line, which is the same wherever the line stands.
import ../rules/cap_table { Holder }
import ../rules/early { Terms }
import ../rules/event { Valuation, Verb }
import ../rules/preference { Multiple, Preference }
import ../rules/refusal { Promises, Refusal }
import ../rules/units { Cents, Money, Percent, Shares, cent, dollar, percent_of }
import ./figures { Currency, may_be_thousands, read_number, read_quantity }
import ./mistake { Mistake }
import ./names { names_the_pool, read_holder, read_investor }

// An `impossible_term` is new money or a pool's target that no round could have.
pub type Statement =
  | shares(holder: Holder, verb: Verb, count: Shares)
  | options(name: Text, count: Shares, price: Money?)
  | pool(target: Percent)
  | early(investor: Text, terms: Terms)
  | invests(investor: Text, amount: Money)
  | round(name: Text, valuation: Valuation)
  | preference(Preference)
  | sale(price: Cents)
  | impossible_term(Refusal)

const joining_words = ["early", "at", "on", "with", "a", "an", "or", "and", "safe"]

// A line's words, both as they were `typed` and as they're compared. `verb` is the position of the
// first verb, and whatever comes before that is a name.
pub data Sentence { typed: List<Str>, words: List<Text>, verb: Size? }

// `text` has no comment.
pub fn Sentence.new(text: Str) -> Sentence {
  typed = text.words().list()
  words = typed.map(word => plain(word))
  verb = words.find_where(word => is_share_verb(word) or is_money_verb(word))
  Sentence { typed, words, verb }
}

pub fn Sentence.after_verb(self) -> [Text] {
  if @verb is some(verb) { @words[verb + 1..] } else { [] }
}

fn Sentence.name_before(self, position: Int) -> Text { @typed[..position].join(" ") }

// The first form that a line has is the one that it's read as. A verb settles it, since a name may
// have any other words, as in "Sell for Good invests $1m" or "Sam at Harbor has 5 shares".
//
// It fails with a Mistake if the line can't be read, and with a Refusal if it's impossible.
pub fn read_statement(sentence: Sentence, currency: Currency) -> Statement {
  words = sentence.words
  if sentence.verb is some(verb) {
    if verb == 0 { fail Mistake.no_name }

    (name, rest) = (sentence.name_before(verb), sentence.after_verb())
    if is_money_verb(words[verb]) { return read_investment(read_investor(name), rest, currency) }
    kind: Verb = if words[verb] == "gets" { :gets } else { :has }
    return read_holding(read_holder(name), kind, rest, currency)
  }

  if words is [.., "to", target] and names_the_pool(sentence.name_before(words.size - 2)) {
    return read_pool_target(target)
  }

  // "Sell down at $1m pre" is a round.
  if words is ["sell", ..] and not words.any(is_valuation_kind) {
    return :sale(read_sale(words, currency))
  }

  if words.find_last_where(word => word == "at") is some(at) and at > 0 {
    return :round(sentence.name_before(at), read_valuation(words[at + 1..], currency))
  }

  if words is [figure, .., "preference"] and figure.strip_suffix("x") is some(digits) {
    return :preference(read_preference(digits, words[1..words.size - 1]))
  }

  fail Mistake.unknown_line
}

pub fn is_share_verb(word: Text) -> Bool { word is "has" | "holds" | "owns" | "gets" }

pub fn is_money_verb(word: Text) -> Bool { word is "invests" | "lends" }

pub fn is_valuation_kind(word: Text) -> Bool { word is "pre" | "pre-money" | "post" | "post-money" }

// A word in lower case, without the punctuation that a sentence would put after it.
fn plain(word: Str) -> Text {
  (word.strip_suffix(",") else word.strip_suffix(".") else word).lower_ascii()
}

fn read_holding(holder: Holder, verb: Verb, words: [Text], currency: Currency) -> Statement {
  is_priced = words.size > 2 and is_meant_as_price(words[2..])
  match (holder, words) {
    (:person(name), [count, "options" | "option"]) => :options(name, read_shares(count), none)
    (_, [count, "shares" | "share" | "options"]) => :shares(holder, verb, read_shares(count))
    (:person(name), [count, "options" | "option", ..]) if is_priced => {
      price = read_exercise_price(words[2..], currency)
      :options(name, read_shares(count), price)
    }
    (:person(_), [_, "shares" | "share", ..]) if is_priced => fail Mistake.priced_shares
    (:pool, _) if is_priced => fail Mistake.priced_pool
    else => fail Mistake.bad_holding
  }
}

fn is_meant_as_price(words: [Text]) -> Bool {
  words.first() == "at" or words.any(word => Currency.all.any(it => word.starts_with(it.symbol)))
}

fn read_exercise_price(words: [Text], currency: Currency) -> Money {
  ["at", figure] = words else fail Mistake.bad_exercise_price

  // Unlike other amounts, a price may well have three decimals.
  digits = figure.strip_prefix(currency.symbol) else figure
  if may_be_thousands(digits) and read_number(digits, dollar) is not none {
    fail Mistake.may_be_thousands(digits)
  }

  read_money(figure, currency, unreadable: :bad_exercise_price)
}

fn read_investment(investor: Str, words: [Text], currency: Currency) -> Statement {
  if words is [figure] {
    new_money = read_money(figure, currency) catch Refusal(why) { return :impossible_term(why) }
    return :invests(investor, new_money)
  }

  amount = read_money(words.first() else "", currency)
  :early(investor, read_terms(amount, words[1..], currency))
}

fn read_terms(amount: Money, words: [Text], currency: Currency) -> Terms {
  terms = words.filter(word => not joining_words.has(word))
  if terms.is_empty() and not words.has("early") { fail Mistake.bad_terms }

  var cap: Money? = none, discount: Percent? = none
  for term in terms.chunks(2) {
    match term {
      [figure, "cap"] if cap is none => cap = read_money(figure, currency)
      [figure, "discount"] if discount is none => {
        discount = some(Percent.of(read_percent(figure)) else fail Refusal.free_shares)
      }
      else => fail Mistake.bad_terms
    }
  }

  if cap is some(limit) and amount >= limit {
    fail Refusal.whole_company(Promises { early: percent_of(amount, limit) })
  }

  Terms { amount, cap, discount: discount else 0 }
}

fn read_pool_target(word: Str) -> Statement {
  percent = read_percent(word)
  if Percent.of(percent) is some(possible) { return :pool(possible) }
  :impossible_term(:whole_company(Promises { pool: percent }))
}

fn read_valuation(words: [Text], currency: Currency) -> Valuation {
  match words.filter(word => word is not "a" | "an" | "valuation") {
    [figure, "pre-money" | "pre"] => :pre_money(read_money(figure, currency))
    [figure, "post-money" | "post"] => :post_money(read_money(figure, currency))
    else => fail Mistake.bad_valuation
  }
}

fn read_sale(words: [Text], currency: Currency) -> Cents {
  ["sell", "for", figure] = words else fail Mistake.bad_sale
  price = read_money(figure, currency)
  if price % cent != 0 { fail Mistake.part_of_a_cent }
  price / cent
}

fn read_preference(digits: Str, adjectives: [Text]) -> Preference {
  (is_senior, is_participating) = match adjectives {
    [] => (false, false)
    ["senior"] => (true, false)
    ["participating"] => (false, true)
    ["senior", "participating"] | ["participating", "senior"] => (true, true)
    else => fail Mistake.bad_preference
  }

  multiple = read_multiple(digits) else fail Mistake.bad_multiple
  Preference { multiple, is_senior, is_participating }
}

fn read_multiple(digits: Str) -> Multiple? {
  decimals = digits.cut('.').1 else ""
  if decimals.size > 2 or not digits.bytes.all(it => it.is_digit() or it == '.') { return none }
  Multiple.of(try read_number(digits, 100))
}

fn read_shares(word: Str) -> Shares {
  count = read_quantity(word, 1) else 0
  if count == 0 { fail Mistake.bad_count }
  Shares.of(count) else fail Refusal.too_many_shares
}

fn read_money(word: Str, currency: Currency, unreadable: Mistake = :bad_amount) -> Money {
  symbol = currency.symbol
  if Currency.all.any(other => other != currency and word.starts_with(other.symbol)) {
    fail Mistake.other_currency
  }

  amount = read_quantity(word.strip_prefix(symbol) else word, dollar) else 0
  if amount == 0 { fail unreadable }
  Money.of(amount) else fail Refusal.too_much_money
}

fn read_percent(word: Str) -> i128 {
  read_number(word.strip_suffix("%") else "", 100) else fail Mistake.bad_percent
}
