// Merges a picture in which each letter is a look and a dot has no face. A capital is its small
// letter in shade. Returns the picture with each face replaced by its rectangle's number.
fn numbered(rows: [Str]) -> List<Text> {
  region = Region.between(Point(0, 0, 0), Point(rows[0].size - 1, rows.size - 1, 0))
  var pending = Volume.new(region, region.points().map(cell => face_for(rows[cell.y][cell.x])))
  skin = merge_side(edit pending, region.points(), :plus_z)
  expect pending.items.all(face => face is none)

  var picture = List.filled(rows.size, Text())
  for cell in region.points() {
    number = skin.find_where(rectangle => rectangle.covers(cell, :plus_z))
    picture[cell.y].add(number.map(at => "{at}") else ".")
  }

  picture
}

fn face_for(letter: u8) -> Face<u8>? {
  if letter == '.' { return none }
  shade: u8 = if letter is 'A'..='Z' { 1 } else { 0 }
  Face { look: letter.lower_ascii(), shading: [shade; 4] }
}

expect numbered(["aaa", "aaa"]) == ["000", "000"]
expect numbered(["..", ".."]) == ["..", ".."]

test "a rectangle goes around a hole" {
  expect numbered(["aaa", "a.a", "aaa"]) == ["000", "1.2", "132"]
}

test "faces with different looks or shading stay apart" {
  expect numbered(["aabb", "aabb"]) == ["0011", "0011"]
  expect numbered(["aaAA", "aaAA"]) == ["0011", "0011"]
}

test "a row stops at a face that an earlier rectangle took" {
  expect numbered([".a.", "aaa"]) == [".0.", "102"]
}
