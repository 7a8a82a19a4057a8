// The tasters who are named for a comparison, and how many trays each may answer.
import unicode { name_key }

pub type TasterName = Text where is_taster_name(it), "must be 1 to 20 printable characters"

fn is_taster_name(text: Str) -> Bool {
  // Some scripts need a joiner inside a letter, so only each letter's start has to be printable.
  1 <= unicode.grapheme_count(text) <= 20
    and text == unicode.trim(text)
    and not text.char_list().any(char => char.is_unsafe_to_print())
    and unicode.graphemes(text).all(letter => starts_printable(letter))
}

fn starts_printable(letter: Str) -> Bool {
  letter.char_list().first() is some(first) and unicode.is_printable(first)
}

pub type Names = List<TasterName>
  where 2 <= it.size <= 40 and are_different(it), "must be 2 to 40 different names"

fn are_different(names: [TasterName]) -> Bool {
  every at in 0..names.size {
    every earlier in 0..at { name_key(names[earlier]) != name_key(names[at]) }
  }
}

// Reads a list such as "Asha, Ben,Chen".
pub fn parse_names(list: Str) -> Names? {
  var names = List<TasterName>()
  for name in list.split(',') { names.push(try TasterName.of(unicode.trim(name))) }
  Names.of(names)
}

pub type Allowance = Int where it >= 1

pub data Panel {
  names: Names,
  // Each taster's share: the most trays that they may answer, if there's a limit.
  max_each: Allowance? = none,
}

// Whether the tasters' shares add up to this many trays.
pub fn Panel.can_answer(self, trays: Size) -> Bool {
  claim result == (@max_each is none or @max_each is some(share) and share * @names.size >= trays)

  share = @max_each else return true
  share >= trays.ceil_div(@names.size)
}

// Returns the panel's own spelling of a name that's typed in any case.
pub fn Panel.find(self, typed: Str) -> TasterName? {
  claim (result is none) == @names.all(name => name_key(name) != name_key(typed))
  claim if result is some(name) { @names.has(name) and name_key(name) == name_key(typed) }
  claim every name in @names {
    if name_key(name) == name_key(typed) { result == name }
  }

  key = name_key(typed)
  @names.first_where(name => name_key(name) == key)
}
