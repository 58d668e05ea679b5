// Reads one line of the notepad.
import unicode
import ../rules/cap_table { Holder }
import ../rules/early { Terms }
import ../rules/event { Valuation, Verb }
import ../rules/preference { Multiple, Preference }
import ../rules/refusal { Promises, Refusal }
import ../rules/units { Cents, Money, Percent, Shares, cent, dollar, percent_of }
import ./figures { Currency, may_be_thousands, read_number, read_quantity }
import ./mistake { Mistake }

// An `impossible_term` is new money or a pool's target that no round could have.
pub type Statement =
  | shares(holder: Holder, verb: Verb, count: Shares)
  | options(name: Text, count: Shares, price: Money?)
  | pool(target: Percent)
  | early(investor: Text, terms: Terms)
  | invests(investor: Text, amount: Money)
  | round(name: Text, valuation: Valuation)
  | preference(Preference)
  | sale(price: Cents)
  | impossible_term(Refusal)

const share_verbs = ["has", "holds", "owns", "gets"]
const money_verbs = ["invests", "lends"]

const pool_words = [
  "the", "staff", "employee", "esop", "equity", "stock", "share", "option", "options", "pool",
]

const joining_words = ["early", "at", "on", "with", "a", "an", "or", "and", "safe"]
const term_words = ["cap", "caps", "capped", "discount", "discounts", "discounted"]
const preference_words = ["senior", "participating", "preference"]

const stops = ascii_set(",.")
const not_letters = ascii_set_where(letter => letter is not 'a'..='z')

// `text` has no comment, and isn't blank. It fails with a Mistake if it can't be read, and with a
// Refusal if it can but is impossible.
pub fn read_statement(text: Str, currency: Currency, is_under_round: Bool = false) -> Statement {
  typed = text.words().list()
  words = plain_words(text)

  // Without its verb, an investment at a valuation would read as another round.
  is_investment = is_under_round and is_meant_as_investment(words)
  if is_investment and not words.any(word => money_verbs.has(word)) { fail Mistake.bad_investment }

  // An investment or a mistyped round may well mention a preference.
  may_be_preference = not is_investment and (text.starts_with(" ") or not has_at_and_amount(words))
  if may_be_preference and is_meant_as_preference(words) {
    return :preference(read_preference(words))
  }

  if words.find_where(is_verb) is some(verb) {
    if verb == 0 { fail Mistake.no_name }

    name = typed[..verb].join(" ")
    holder = read_holder(name)
    rest = words[verb + 1..]
    if may_be_preference and rest.any(is_multiple) and mentions_a_preference(rest) {
      fail Mistake.bad_preference
    }

    if share_verbs.has(words[verb]) {
      if holder != :pool and mentions_the_pool(name) { fail Mistake.mentions_the_pool }
      return read_holding(holder, if words[verb] == "gets" { :gets } else { :has }, rest, currency)
    }

    if holder == :pool { fail Mistake.pool_invests }
    return read_investment(name, rest, currency, is_under_round)
  }

  if words is [.., "to", target] and names_the_pool(typed[..words.size - 2].join(" ")) {
    percent = read_percent(target)
    if Percent.of(percent) is some(possible) { return :pool(possible) }
    return :impossible_term(:whole_company(Promises { pool: percent }))
  }

  if words is ["sell", ..] and not words.any(is_valuation_kind) {
    return :sale(read_sale(words, currency))
  }

  if words.find_last_where(word => word == "at") is some(at) and at > 0 {
    return :round(typed[..at].join(" "), read_valuation(words[at + 1..], currency))
  }

  if may_be_preference and mentions_a_preference(words) { fail Mistake.bad_preference }

  fail Mistake.unknown_line
}

fn is_verb(word: Text) -> Bool { share_verbs.has(word) or money_verbs.has(word) }

fn is_valuation_kind(word: Text) -> Bool { word is "pre" | "pre-money" | "post" | "post-money" }

// Whether a line that was left out looks like a round.
pub fn is_meant_as_round(text: Str) -> Bool {
  words = plain_words(text)
  not words.any(is_verb) and (has_at_and_amount(words) or words.any(is_valuation_kind))
}

fn has_at_and_amount(words: [Text]) -> Bool { words.has("at") and words.any(is_amount) }

// It has money before its "at", and not a count, as in "Lee gets 5,000 options at $1".
fn is_meant_as_investment(words: [Text]) -> Bool {
  at = words.find_last_where(word => word == "at") else return false
  is_holding = words.any(word => share_verbs.has(word))
    and words.any(word => word is "shares" | "share" | "options" | "option")
  words[..at].any(is_amount) and not is_holding
}

// Whether a word is meant as money, even if it can't be read. With no sign, a small number or a
// year is taken for part of a name, as in "Series 2" or "2027 Bridge".
fn is_amount(word: Text) -> Bool {
  if Currency.all.any(currency => word.contains(currency.symbol)) {
    return word.bytes.any(letter => letter.is_digit())
  }

  if word is "thousand" | "million" | "billion" { return true }
  read_number(word, 1) is some(number)
    and number >= 1_000
    and word.to_int() is not some(1900..=2099)
}

fn plain_words(text: Str) -> List<Text> { text.words().list().map(word => plain(word)) }

// A word in lower case, without the punctuation that a sentence would put after it.
fn plain(word: Str) -> Text {
  (word.strip_suffix(",") else word.strip_suffix(".") else word).lower_ascii()
}

// Names with the same words are one holder, whatever their capitals, and whatever commas or full
// stops their words end in.
pub fn name_words(name: Str) -> List<Text> {
  words = name.words().list().map(word => unicode.name_key(word.trim_end_chars(stops)))
  words.filter(word => not word.is_empty())
}

fn names_the_pool(name: Str) -> Bool {
  words = name_words(name)
  words.last() is some("pool" | "esop") and words.all(word => pool_words.has(word))
}

fn read_holder(name: Str) -> Holder {
  if names_the_pool(name) { return :pool }
  if name_words(name) is [.., "option" | "options", "pool"] { fail Mistake.second_pool }
  :person(name)
}

// Whether a name has "ESOP" or "option pool" among its words, however they're punctuated.
fn mentions_the_pool(name: Str) -> Bool {
  key = unicode.name_key(name)
  spaced = " {runs_of_letters(key).join(" ")} "
  [" esop ", " option pool ", " options pool "].any(words => spaced.contains(words))
    or key.words().list().any(word => runs_of_letters(word).join("") == "esop")
}

fn runs_of_letters(text: Str) -> List<Str> {
  unicode
    .split_where(text, letter => not unicode.is_letter(letter))
    .filter(run => not run.is_empty())
}

fn read_holding(holder: Holder, verb: Verb, words: [Text], currency: Currency) -> Statement {
  is_priced = words.size > 2 and is_meant_as_price(words[2..])
  match (holder, words) {
    (:person(name), [count, "options" | "option"]) => :options(name, read_shares(count), none)
    (_, [count, "shares" | "share" | "options"]) => :shares(holder, verb, read_shares(count))
    (:person(name), [count, "options" | "option", ..]) if is_priced => {
      price = read_exercise_price(words[2..], currency)
      :options(name, read_shares(count), price)
    }
    (:person(_), [_, "shares" | "share", ..]) if is_priced => fail Mistake.priced_shares
    (:pool, _) if is_priced => fail Mistake.priced_pool
    else => fail Mistake.bad_holding
  }
}

fn is_meant_as_price(words: [Text]) -> Bool {
  words.first() == "at" or words.any(word => Currency.all.any(it => word.starts_with(it.symbol)))
}

fn read_exercise_price(words: [Text], currency: Currency) -> Money {
  ["at", figure] = words else fail Mistake.bad_exercise_price

  // Unlike other amounts, a price may well have three decimals.
  digits = figure.strip_prefix(currency.symbol) else figure
  if may_be_thousands(digits) and read_number(digits, dollar) is not none {
    fail Mistake.may_be_thousands(digits)
  }

  read_money(figure, currency, unreadable: :bad_exercise_price)
}

fn read_investment(
  investor: Str,
  words: [Text],
  currency: Currency,
  is_under_round: Bool,
) -> Statement {
  if words is [figure] {
    new_money = read_money(figure, currency) catch Refusal(why) { return :impossible_term(why) }
    return :invests(investor, new_money)
  }

  amount = read_money(words.first() else "", currency)
  terms = read_terms(amount, words[1..], currency) catch Mistake(mistake) {
    if not is_under_round or mentions_a_term(words) { fail mistake }

    // A round takes no terms, so the rest is likely a valuation, or else part of the amount, as in
    // "$1 million".
    fail if words.has("at") { Mistake.bad_investment } else { Mistake.bad_amount }
  }

  :early(investor, terms)
}

fn mentions_a_term(words: [Text]) -> Bool {
  words.join(" ").split_in(not_letters).any(word => term_words.has(word))
}

fn read_terms(amount: Money, words: [Text], currency: Currency) -> Terms {
  terms = words.filter(word => not joining_words.has(word))
  if terms.is_empty() and not words.has("early") { fail Mistake.bad_terms }

  var cap: Money? = none, discount: Percent? = none
  for term in terms.chunks(2) {
    match term {
      [figure, "cap"] if cap is none => cap = read_money(figure, currency)
      [figure, "discount"] if discount is none => {
        discount = some(Percent.of(read_percent(figure)) else fail Refusal.free_shares)
      }
      else => fail Mistake.bad_terms
    }
  }

  if cap is some(limit) and amount >= limit {
    fail Refusal.whole_company(Promises { early: percent_of(amount, limit) })
  }

  Terms { amount, cap, discount: discount else 0 }
}

fn read_valuation(words: [Text], currency: Currency) -> Valuation {
  match words.filter(word => word is not "a" | "an" | "valuation") {
    [figure, "pre-money" | "pre"] => :pre_money(read_money(figure, currency))
    [figure, "post-money" | "post"] => :post_money(read_money(figure, currency))
    else => fail Mistake.bad_valuation
  }
}

fn read_sale(words: [Text], currency: Currency) -> Cents {
  ["sell", "for", figure] = words else fail Mistake.bad_sale
  price = read_money(figure, currency)
  if price % cent != 0 { fail Mistake.part_of_a_cent }

  price / cent
}

// Whether a line reads in full as a preference.
pub fn is_preference_line(text: Str) -> Bool {
  _ = read_preference(plain_words(text)) catch _ { return false }
  true
}

// Only the start and the words together tell it from "10x Fund invests $1m" or "Senior round $8m".
fn is_meant_as_preference(words: [Text]) -> Bool {
  first = words.first() else return false
  if words.any(word => is_verb(word) or is_valuation_kind(word)) { return false }

  begins_like_one =
    first.ends_with("x") or begins_with_a_digit(first) or preference_words.has(first)
  (begins_like_one and mentions_a_preference(words))
    or words.all(word => is_multiple(word) or preference_words.has(word))
}

fn mentions_a_preference(words: [Text]) -> Bool { words.any(word => word.starts_with("pref")) }

fn is_multiple(word: Text) -> Bool { begins_with_a_digit(word) and word.ends_with("x") }

fn begins_with_a_digit(word: Str) -> Bool { word.bytes.first() is some('0'..='9') }

fn read_preference(words: [Text]) -> Preference {
  [figure, .., "preference"] = words else fail Mistake.bad_preference
  digits = figure.strip_suffix("x") else fail Mistake.bad_preference
  (is_senior, is_participating) = match words[1..words.size - 1] {
    [] => (false, false)
    ["senior"] => (true, false)
    ["participating"] => (false, true)
    ["senior", "participating"] | ["participating", "senior"] => (true, true)
    else => fail Mistake.bad_preference
  }

  multiple = read_multiple(digits) else fail Mistake.bad_multiple
  Preference { multiple, is_senior, is_participating }
}

fn read_multiple(digits: Str) -> Multiple? {
  decimals = digits.cut('.').1 else ""
  if decimals.size > 2 or not digits.bytes.all(it => it.is_digit() or it == '.') { return none }
  Multiple.of(try read_number(digits, 100))
}

fn read_shares(word: Str) -> Shares {
  count = read_quantity(word, 1) else 0
  if count == 0 { fail Mistake.bad_count }

  Shares.of(count) else fail Refusal.too_many_shares
}

fn read_money(word: Str, currency: Currency, unreadable: Mistake = :bad_amount) -> Money {
  symbol = currency.symbol
  if Currency.all.any(other => other != currency and word.starts_with(other.symbol)) {
    fail Mistake.other_currency
  }

  amount = read_quantity(word.strip_prefix(symbol) else word, dollar) else 0
  if amount == 0 { fail unreadable }
  Money.of(amount) else fail Refusal.too_much_money
}

fn read_percent(word: Str) -> i128 {
  read_number(word.strip_suffix("%") else "", 100) else fail Mistake.bad_percent
}
