// Decides which animals a search of the list finds.
import ./access { Role }
import ./animal { Animal }

pub type SearchText = Text where it.char_count() <= 100

pub type Search {
  words: List<Text>,  // in lowercase
  is_by_employee: Bool,
}

// `role` is the number of the caller's role.
pub fn Search.new(text: SearchText, role: Int) -> Search {
  claim every part in text.bytes.parts(' ') {
    part.size == 0 or any word in result.words { word.bytes == part.lower_ascii() }
  }

  claim every word in result.words {
    any part in text.bytes.parts(' ') { word.bytes == part.lower_ascii() }
  }

  Search {
    words: text.split(' ').filter(word => word != "").map(word => word.lower_ascii()),
    is_by_employee: role == Role.staff.number or role == Role.veterinarian.number,
  }
}

pub fn Search.finds(self, animal: Animal) -> Bool {
  claim result == every word in @words { @finds_word(animal, word) }

  if @words.is_empty() { return true }  // so that a plain list doesn't copy any text
  var texts: List<Text> = [animal.description.lower_ascii()]

  // An adopter who could search these could spell them out, by trying one word after another.
  if @is_by_employee {
    for hold in animal.medical_holds { texts.push(hold.reason.lower_ascii()) }
    if animal.departure?.to is some(:owner(name)) { texts.push(name.lower_ascii()) }
  }

  @words.all(word => texts.any(text => text.contains(word)))
}

spec fn Search.finds_word(self, animal: Animal, word: [u8]) -> Bool {
  animal.description.bytes.lower_ascii().contains(word)
    or (@is_by_employee
      and ((any hold in animal.medical_holds { hold.reason.bytes.lower_ascii().contains(word) })
        or (animal.departure?.to is some(:owner(name))
          and name.bytes.lower_ascii().contains(word))))
}

// ## What a search should find

// Whether two bytes are the same, or are one of the letters A to Z in its two cases.
spec fn is_alike(one: Int, other: Int) -> Bool {
  one == other or ('A' <= min(one, other) <= 'Z' and max(one, other) - min(one, other) == 'a' - 'A')
}

spec fn is_at(text: [u8], word: [u8], at: Int) -> Bool {
  0 <= at <= text.size - word.size and every i in 0..word.size { is_alike(text[at + i], word[i]) }
}

spec fn has_word(text: [u8], word: [u8]) -> Bool {
  any at in 0..=text.size { is_at(text, word, at) }
}

spec fn should_find_word(word: [u8], role: Int, animal: Animal) -> Bool {
  has_word(animal.description, word)
    or ((role == Role.staff.number or role == Role.veterinarian.number)
      and ((any hold in animal.medical_holds { has_word(hold.reason, word) })
        or (animal.departure?.to is some(:owner(name)) and has_word(name, word))))
}

proof fn lowercase_finds_word(text: [u8], word: [u8]) {
  claim text.lower_ascii().contains(word.lower_ascii()) == has_word(text, word)
}

proof fn finds_word_as_it_should(search: Search, role: Int, animal: Animal, word: [u8]) {
  require search.is_by_employee == (role == Role.staff.number or role == Role.veterinarian.number)
  claim search.finds_word(animal, word.lower_ascii()) == should_find_word(word, role, animal)

  lowercase_finds_word(animal.description, word)
}

pub proof fn finds_what_it_should(text: SearchText, role: Int, animal: Animal) {
  claim Search(text, role).finds(animal)
    == every word in text.bytes.parts(' ') { should_find_word(word, role, animal) }

  search = Search(text, role)
  prove every word in text.bytes.parts(' ') {
    search.finds_word(animal, word.lower_ascii()) == should_find_word(word, role, animal)
  } by {
    finds_word_as_it_should(search, role, animal, word)
  }

  // `Search.new` drops the empty words, which any description has.
  prove is_at(animal.description, [], 0)
}

// Whoever searches, and whatever else is on the animal's record.
pub proof fn never_misses_lost_pet(text: SearchText, role: Int, animal: Animal) {
  require every word in text.bytes.parts(' ') { has_word(animal.description, word) }
  claim Search(text, role).finds(animal)

  finds_what_it_should(text, role, animal)
}

pub proof fn no_text_finds_all(role: Int, animal: Animal) { claim Search("", role).finds(animal) }
