// Reads a line where it stands. The grammar goes first. If the line has to be left out, the rest of
// this file guesses what it meant, so that it's told the right thing.
import ../rules/refusal { Refusal }
import ./figures { Currency, read_number }
import ./mistake { Fault, Mistake }
import ./statement {
  Sentence, Statement, is_money_verb, is_share_verb, is_valuation_kind, read_statement,
}

// A line is `under_round` even if that round is commented out or mistyped.
pub type Place = unindented | indented | under_round

pub type Reading = statement(Statement) | faulty(Fault) | mistyped_round(Fault)

const term_words = ["cap", "caps", "capped", "discount", "discounts", "discounted"]
const preference_words = ["senior", "participating", "preference"]

const not_letters = ascii_set_where(letter => letter is not 'a'..='z')

pub fn read_at(place: Place, sentence: Sentence, currency: Currency) -> Reading {
  statement = read_statement(sentence, currency) catch error {
    return left_out(place, sentence, match error {
      Mistake(mistake) => :mistake(mistake)
      Refusal(refusal) => :refused(refusal)
    })
  }

  // This is the only guess that overrules a line that can be read. Without its verb, an investment
  // at a valuation would start another round.
  if statement is :round(_, _) and is_meant_as_investment(place, sentence.words) {
    return left_out(place, sentence, :mistake(:bad_investment))
  }

  :statement(statement)
}

fn left_out(place: Place, sentence: Sentence, found: Fault) -> Reading {
  fault = likely_fault(place, sentence, found)
  if is_meant_as_round(sentence) { :mistyped_round(fault) } else { :faulty(fault) }
}

// What to tell a line in which the grammar has `found` a fault. The first guess that fits wins. An
// investment goes before a preference, since it may well mention one.
fn likely_fault(place: Place, sentence: Sentence, found: Fault) -> Fault {
  is_investment = is_meant_as_investment(place, sentence.words)
  if is_investment and not sentence.words.any(is_money_verb) { return :mistake(:bad_investment) }

  if not is_investment and is_meant_as_preference(place, sentence, found) {
    return :mistake(:bad_preference)
  }

  // A round takes no terms, so what follows the money is likely a valuation, or else part of the
  // amount, as in "$1 million".
  rest = sentence.after_verb()
  if place == :under_round and found == :mistake(:bad_terms) and not mentions_a_term(rest) {
    return :mistake(if rest.has("at") { :bad_investment } else { :bad_amount })
  }

  found
}

fn is_meant_as_round(sentence: Sentence) -> Bool {
  words = sentence.words
  sentence.verb is none and (has_at_and_amount(words) or words.any(is_valuation_kind))
}

// It has money before its "at", and not a count, as in "Lee gets 5,000 options at $1".
fn is_meant_as_investment(place: Place, words: [Text]) -> Bool {
  if place != :under_round { return false }
  at = words.find_last_where(word => word == "at") else return false
  is_holding = words.any(is_share_verb)
    and words.any(word => word is "shares" | "share" | "options" | "option")
  words[..at].any(is_amount) and not is_holding
}

fn is_meant_as_preference(place: Place, sentence: Sentence, found: Fault) -> Bool {
  (words, rest) = (sentence.words, sentence.after_verb())

  // A mistyped round may well mention a preference.
  if place == :unindented and has_at_and_amount(words) { return false }

  match found {
    // These are worth saying even of a preference.
    :mistake(:bad_multiple | :no_name | :second_pool) => false
    :mistake(:unknown_line) => mentions_a_preference(words)
      or words.all(word => is_multiple(word) or preference_words.has(word))
    :mistake(:bad_valuation) => begins_like_a_preference(words)
      and mentions_a_preference(words)
      and not words.any(is_valuation_kind)
    // A name doesn't count, as in "10x Preferred Fund invests".
    else => rest.any(is_multiple) and mentions_a_preference(rest)
  }
}

fn has_at_and_amount(words: [Text]) -> Bool { words.has("at") and words.any(is_amount) }

// Whether a word is meant as money, even if it can't be read. With no sign, a small number or a
// year is taken for part of a name, as in "Series 2" or "2027 Bridge".
fn is_amount(word: Text) -> Bool {
  if Currency.all.any(currency => word.contains(currency.symbol)) {
    return word.bytes.any(letter => letter.is_digit())
  }

  if word is "thousand" | "million" | "billion" { return true }
  read_number(word, 1) is some(number)
    and number >= 1_000
    and word.to_int() is not some(1900..=2099)
}

fn mentions_a_term(words: [Text]) -> Bool {
  words.join(" ").split_in(not_letters).any(word => term_words.has(word))
}

fn mentions_a_preference(words: [Text]) -> Bool { words.any(word => word.starts_with("pref")) }

fn begins_like_a_preference(words: [Text]) -> Bool {
  first = words.first() else return false
  first.ends_with("x") or begins_with_a_digit(first) or preference_words.has(first)
}

fn is_multiple(word: Text) -> Bool { begins_with_a_digit(word) and word.ends_with("x") }

fn begins_with_a_digit(word: Str) -> Bool { word.bytes.first() is some('0'..='9') }
