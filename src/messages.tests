// Each line of the protocol, for tests to send or expect. They're spelled out here, and not encoded
// by the program, so that the tests check its JSON too.
import ./fixtures { shot_of }
import ./grid { Spot }

// Any line about one tile. Call this directly for a row or a column that no Spot can hold.
pub fn about(
  kind: Str,
  number: Int,
  row: Int,
  column: Int,
  take_number: Int? = none,
  file: Str? = none,
  reason: Str? = none,
) -> Text {
  var members = "\"layer\":{number},\"row\":{row},\"column\":{column}"
  if take_number is some(given) { members += ",\"take\":{given}" }
  line_of(kind, members + text_member("file", file) + text_member("reason", reason))
}

fn line_of(kind: Str, members: Str) -> Text { "\{\"type\":\"{kind}\",{members}}" }

fn text_member(name: Str, value: Str?) -> Text {
  if value is some(text) { ",\"{name}\":\"{text}\"" } else { "" }
}

// What the controller sends.

pub fn tile(number: Int, spot: Spot, take_number: Int = 1) -> Text {
  tile_in_file(number, spot, take_number, shot_of(spot, take_number).file)
}

pub fn tile_in_file(number: Int, spot: Spot, take_number: Int, file: Str) -> Text {
  about("tile", number, spot.row, spot.column, take_number, file)
}

pub fn abandon(number: Int, spot: Spot, reason: Str = "debris") -> Text {
  about("abandon", number, spot.row, spot.column, reason: reason)
}

pub fn restore(number: Int, spot: Spot) -> Text { about("restore", number, spot.row, spot.column) }

pub fn accept(number: Int, spot: Spot, take_number: Int = 1, reason: Str = "a fold") -> Text {
  about("accept", number, spot.row, spot.column, take_number, reason: reason)
}

pub fn ask(number: Int) -> Text { line_of("ask", "\"layer\":{number}") }

// What the worker sends.

// The same take is owed of each of these tiles.
pub fn waiting(number: Int, spots: [Spot], take_number: Int = 1) -> Text {
  tiles = spots.map(spot => "\{\"row\":{spot.row},\"column\":{spot.column},\"take\":{take_number}}")
  line_of("waiting", "\"layer\":{number},\"tiles\":[{tiles.join(",")}]")
}

pub fn retake(number: Int, spot: Spot, take_number: Int = 2, reason: Str? = none) -> Text {
  about("retake", number, spot.row, spot.column, take_number, reason: reason)
}

pub fn stuck(number: Int, spots: [Spot], reason: Str? = none) -> Text {
  tiles = spots.map(spot => "\{\"row\":{spot.row},\"column\":{spot.column}}").join(",")
  line_of("stuck", "\"layer\":{number},\"tiles\":[{tiles}]" + text_member("reason", reason))
}

pub fn faded_retake(number: Int, spot: Spot, take_number: Int = 2) -> Text {
  retake(number, spot, take_number, "faded")
}

pub fn faded_stuck(number: Int, spots: [Spot]) -> Text { stuck(number, spots, "faded") }

pub fn abandoned(number: Int, spot: Spot, reason: Str = "debris") -> Text {
  about("abandoned", number, spot.row, spot.column, reason: reason)
}

// The worker abandoned this tile by itself.
pub fn given_up(number: Int, spot: Spot) -> Text {
  abandoned(number, spot, "it was still suspect after its last retake")
}

pub fn restored(number: Int, spot: Spot) -> Text {
  about("restored", number, spot.row, spot.column)
}

pub fn accepted(number: Int, spot: Spot, take_number: Int = 1, reason: Str = "a fold") -> Text {
  about("accepted", number, spot.row, spot.column, take_number, reason: reason)
}

pub fn cut(number: Int) -> Text { line_of("cut", "\"layer\":{number}") }

// The reason goes in as it is, so write any quotes in it as JSON does.
pub fn refused(line: Int, reason: Str) -> Text {
  line_of("refused", "\"line\":{line}" + text_member("reason", reason))
}

test "the lines are as README.md shows them" {
  spot = Spot { row: 0, column: 1 }
  expect tile_in_file(1, spot, 1, "a.pgm")
    == `{"type":"tile","layer":1,"row":0,"column":1,"take":1,"file":"a.pgm"}`
  expect accepted(1, spot, 2, "blood vessel")
    == `{"type":"accepted","layer":1,"row":0,"column":1,"take":2,"reason":"blood vessel"}`
  expect waiting(1, [spot], 2)
    == `{"type":"waiting","layer":1,"tiles":[{"row":0,"column":1,"take":2}]}`
  expect stuck(1, [spot]) == `{"type":"stuck","layer":1,"tiles":[{"row":0,"column":1}]}`
  expect cut(1) == `{"type":"cut","layer":1}`
  expect refused(7, "the current layer is 2")
    == `{"type":"refused","line":7,"reason":"the current layer is 2"}`
}
