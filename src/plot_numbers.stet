// A plot's number is what's painted on its post, such as 7, or 12A for half of a divided plot.
const most_at_once = 500
const most_characters = 6
const no_digits = -1  // so that B comes before B0

// Reads a list such as "1-40, 41a, 41B". Letters become capitals.
pub fn parse(text: Str) -> List<Text>? {
  var numbers = List<Text>()
  for piece in text.split(',') {
    numbers.append(try parse_piece(piece.trim()))
    if numbers.size > most_at_once { return none }
  }

  numbers
}

fn parse_piece(piece: Str) -> List<Text>? {
  (start, some(end)) = piece.cut('-') else return [try parse_one(piece)]
  first = try (try parse_one(start.trim())).to_int()
  last = try (try parse_one(end.trim())).to_int()
  if not (0 <= last - first < most_at_once) { return none }
  List.filled_by(last - first + 1, i => "{first + i}")
}

fn parse_one(text: Str) -> Text? {
  is_plain = text.bytes.all(c => c is '0'..='9' | 'a'..='z' | 'A'..='Z')
  if is_plain and 1 <= text.size <= most_characters { text.upper_ascii() } else { none }
}

// Puts plots in the order that they're walked, so that 9 comes before 10, and 10 before 10A. Two
// spellings of one plot, such as 7 and 07, have the same key.
pub fn sort_key(number: Text) -> (Text, Int, Text) {
  start = number.bytes.find_where(c => c.is_digit()) else number.size
  digit_count = number.bytes[start..].find_where(c => not c.is_digit()) else (number.size - start)
  end = start + digit_count
  (number[..start], number[start..end].to_int() else no_digits, number[end..])
}

expect parse("1-3, 4a,4B") == ["1", "2", "3", "4A", "4B"]
expect parse("1 - 500")?.size == 500

test "anything else is refused" {
  expect parse(each("", "1,,2", "3-1", "1-501", "1-300, 1-300", "1-2-3", "a-c", "1/2", "1234567"))
    is none
}

test "plots sort by their numbers, and not by their spelling" {
  numbers: List<Text> = ["B10", "10A", "100", "B2", "9", "10"]
  expect numbers.sorted_by(sort_key) == ["9", "10", "10A", "100", "B2", "B10"]
}
