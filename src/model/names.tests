// The slow model, in this folder, is written from the spec's words. It uses the program's types for
// loads, outcomes, places and lengths, and calls nothing of the program's. model_tests/ compares
// the two.
//
// It names a part or a drive by its places, as in "K-a" or "K-a-b".

pub fn places_in(part: Str) -> List<Text> { part.split('-').map(name => "{name}") }

pub fn reverse_of(part: Str) -> Text { part.split('-').list().reversed().join("-") }

pub fn contains(places: Str, part: Str) -> Bool { "-{places}-".contains("-{part}-") }

// Each way to drive one more aisle after these places.
pub fn onward(aisles: [Text], from: Str) -> List<Text> {
  aisles
    .flat_map(aisle => [aisle, reverse_of(aisle)])
    .filter(leg => places_in(leg)[0] == from)
    .map(leg => places_in(leg)[1])
}

pub fn all_parts(aisles: [Text]) -> List<Text> {
  legs = aisles.flat_map(aisle => [aisle, reverse_of(aisle)])
  legs + legs.flat_map(leg => onward(aisles, places_in(leg)[1]).map(to => "{leg}-{to}"))
}

// The aisles and turns of a drive such as "K-a-b", in order, and as often as it drives them.
pub fn parts_along(places: Str) -> List<Text> {
  names = places_in(places)
  List.filled_by(2 * names.size - 3, i => names[i / 2..].first_items(2 + i % 2).join("-"))
}

pub fn aisles_along(places: Str) -> List<Text> {
  parts_along(places).filter(part => places_in(part).size == 2)
}

pub fn is_on_any(part: Str, aisles: [Text]) -> Bool {
  aisles.any(aisle => contains(part, aisle) or contains(part, reverse_of(aisle)))
}
