// Decides which animals a search of the list finds.
import ./animal { Animal }

pub type SearchText = Text where it.char_count() <= 100

pub type Search { words: List<Text> }  // in lowercase

pub fn Search.new(text: SearchText) -> Search {
  Search { words: text.split(' ').filter(word => word != "").map(word => word.lower_ascii()) }
}

pub fn Search.finds(self, animal: Animal) -> Bool {
  if @words.is_empty() { return true }  // so that a plain list doesn't copy any text
  description = animal.description.lower_ascii()
  @words.all(word => description.contains(word))
}
