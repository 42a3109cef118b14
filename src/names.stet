// What a request may call an account, a category, a yacht or a person.
pub type Name = Text where 1 <= it.char_count() <= 100
