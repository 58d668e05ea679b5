// Whose a name is: the pool's, a person's, or too like the pool's to be given to anyone.
import unicode
import ../rules/cap_table { Holder }
import ./mistake { Mistake }

const pool_words = [
  "the", "staff", "employee", "esop", "equity", "stock", "share", "option", "options", "pool",
]

const stops = ascii_set(",.")

// Whoever a line gives shares or options to. A sale would pay a person, so a name that might mean
// the pool is refused.
pub fn read_holder(name: Str) -> Holder {
  match likeness(name) {
    :the_pool => :pool
    :another_pool => fail Mistake.second_pool
    :other if mentions_the_pool(name) => fail Mistake.mentions_the_pool
    :other => :person(name)
  }
}

// An investor may mention the pool, as "ESOP Partners" does.
pub fn read_investor(name: Str) -> Text {
  match likeness(name) {
    :the_pool => fail Mistake.pool_invests
    :another_pool => fail Mistake.second_pool
    :other => name
  }
}

pub fn names_the_pool(name: Str) -> Bool { likeness(name) == :the_pool }

// "Staff pool" is the pool, "Bonus option pool" is another, and "Tim Pool" is neither.
type Likeness = the_pool | another_pool | other

fn likeness(name: Str) -> Likeness {
  words = name_words(name)
  match words {
    [.., "pool" | "esop"] if words.all(word => pool_words.has(word)) => :the_pool
    [.., "option" | "options", "pool"] => :another_pool
    else => :other
  }
}

// Whether a name has "ESOP" or "option pool" among its words, however they're punctuated.
fn mentions_the_pool(name: Str) -> Bool {
  key = unicode.name_key(name)
  spaced = " {runs_of_letters(key).join(" ")} "
  [" esop ", " option pool ", " options pool "].any(words => spaced.contains(words))
    or key.words().list().any(word => runs_of_letters(word).join("") == "esop")
}

fn runs_of_letters(text: Str) -> List<Str> {
  unicode
    .split_where(text, letter => not unicode.is_letter(letter))
    .filter(run => not run.is_empty())
}

// Names with the same words are one holder, whatever their capitals, and whatever commas or full
// stops their words end in.
pub fn name_words(name: Str) -> List<Text> {
  words = name.words().list().map(word => unicode.name_key(word.trim_end_chars(stops)))
  words.filter(word => not word.is_empty())
}
