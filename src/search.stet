// Decides which animals a search of the list finds.
import ./access { Role }
import ./animal { Animal }

pub type SearchText = Text where it.char_count() <= 100

pub type Search {
  words: List<Text>,  // in lowercase
  is_by_employee: Bool,
}

// `role` is the number of the caller's role.
pub fn Search.new(text: SearchText, role: Int) -> Search {
  Search {
    words: text.split(' ').filter(word => word != "").map(word => word.lower_ascii()),
    is_by_employee: role == Role.staff.number or role == Role.veterinarian.number,
  }
}

pub fn Search.finds(self, animal: Animal) -> Bool {
  if @words.is_empty() { return true }  // so that a plain list doesn't copy any text
  var texts: List<Text> = [animal.description.lower_ascii()]

  // An adopter who could search these could spell them out, by trying one word after another.
  if @is_by_employee {
    for hold in animal.medical_holds { texts.push(hold.reason.lower_ascii()) }
    if animal.departure?.to is some(:owner(name)) { texts.push(name.lower_ascii()) }
  }

  @words.all(word => texts.any(text => text.contains(word)))
}
