// Why a plain list is refused when it's stored. This module is public so that a caller's export can
// pass the refusal on to another language.

pub module

// The name at this index sorts before the one above it.
pub data Unsorted { index: Size }

pub Unsorted is Shown {
  fn text(self) -> Text { "the name at index {@index} sorts before the one above it" }
}
